// Runs one trace through many experiments at once. It holds only a batch of accesses at a time, so
// a trace can be of any length.
import ./experiment { Experiment }
import ./layouts { Layout, Layouts, as_given }
import ./mapping_file { MappingFile }
import ./mappings
import ./paging { Access, Outcome }
import ./shortcuts { Shortcuts }

// Large enough to be worth handing to other cores, and small enough to stay in their caches.
const batch_size = 16_384

pub data Setup { layout: Layout = as_given, shortcuts: Shortcuts }

data Trial { setup: Setup, experiment: Experiment }

pub type Explorer {
  file: MappingFile,
  layouts: Layouts,
  trials: List<Trial>,
  batch: List<(Access, Outcome)> = [],
}

// Tries each mix of shortcuts on the pages as given, and each page size with none and with all.
pub fn Explorer.new(take file: MappingFile, shortcuts: Shortcuts, max_tables: Int) -> Explorer {
  built = Layouts.build(file, max_tables)
  var setups = shortcuts.mixes().map(mix => Setup { shortcuts: mix })
  for (_, layout) in built.resized() {
    setups.push_unique(Setup { layout, shortcuts: Shortcuts {} })
    setups.push_unique(Setup { layout, shortcuts })
  }

  trials = setups.map(setup => Trial { setup, experiment: Experiment(setup.shortcuts) })
  Explorer { file, layouts: built, trials }
}

pub fn Explorer.add(edit self, access: Access) {
  @batch.push((access, mappings.translate(@file.guest, @file.host, access)))
  if @batch.size == batch_size { @run_batch() }
}

fn Explorer.run_batch(edit self) {
  @trials.parallel_each((_, edit trial) => {
    memory = @layouts.memory(trial.setup.layout)
    for (access, expected) in @batch { _ = trial.experiment.run(memory, access, expected) }
  })

  @batch.clear()
}

pub type Findings { pub readonly layouts: Layouts, trials: List<Trial> }

pub fn Explorer.finish(take self) -> Findings {
  @run_batch()
  Findings { layouts: @layouts, trials: @trials }
}

pub fn Findings.of(self, setup: Setup) -> read Experiment {
  trial = @trials.first_where(each_trial => each_trial.setup == setup)
    else panic("only setups that were tried are asked for")
  trial.experiment
}

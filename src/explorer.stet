// Runs one trace through several experiments at once. It holds only a batch of accesses at a time,
// so a trace can be of any length.
import ./experiment { Experiment }
import ./mapping_file { MappingFile }
import ./mappings
import ./memory { GuestTables, HostTables, Memory }
import ./paging { Access, Outcome }
import ./shortcuts { Shortcuts }

// Large enough to be worth handing to other cores, and small enough to stay in their caches.
const batch_size = 16_384

pub data Setup { shortcuts: Shortcuts }

data Trial { setup: Setup, experiment: Experiment }

pub type Explorer {
  file: MappingFile,
  guest: GuestTables,
  host: HostTables,
  trials: List<Trial>,
  batch: List<(Access, Outcome)> = [],
}

pub fn Explorer.new(take file: MappingFile, shortcuts: Shortcuts, max_tables: Int) -> Explorer {
  guest = GuestTables.build(file.guest, file.host, file.tables_start, max_tables)
  host = HostTables.build(file.host, max_tables)
  trials = shortcuts.mixes()
    .map(used => Trial { setup: Setup { shortcuts: used }, experiment: Experiment(used) })

  Explorer { file, guest, host, trials }
}

pub fn Explorer.add(edit self, access: Access) {
  @batch.push((access, mappings.translate(@file.guest, @file.host, access)))
  if @batch.size == batch_size { @run_batch() }
}

fn Explorer.run_batch(edit self) {
  @trials.parallel_each((_, edit trial) => {
    memory = Memory { guest: @guest, host: @host }
    for (access, expected) in @batch { _ = trial.experiment.run(memory, access, expected) }
  })

  @batch.clear()
}

pub type Findings { trials: List<Trial> }

pub fn Explorer.finish(take self) -> Findings {
  @run_batch()
  Findings { trials: @trials }
}

pub fn Findings.of(self, setup: Setup) -> read Experiment {
  trial = @trials.first_where(each_trial => each_trial.setup == setup)
    else panic("only setups that were tried are asked for")
  trial.experiment
}

// The plain way to make the report: a walker and a full set of tables for each experiment.
import ./experiment { Experiment }
import ./findings { Breakdown, Findings, LayoutCost }
import ./layouts { Layout, Layouts, as_given }
import ./layers { Layers }
import ./mappings
import ./model
import ./paging { Access, Outcome }
import ./resize
import ./shortcuts { Shortcuts }
import ./worlds { World }

// Large enough to be worth handing to other cores, and small enough to stay in their caches.
const batch_size = 16_384

pub data Setup { layout: Layout = as_given, shortcuts: Shortcuts }

data Trial { setup: Setup, experiment: Experiment }

pub type Explorer {
  layers: Layers,
  layouts: Layouts,
  trials: List<Trial>,
  batch: List<(Access, Outcome)> = [],
}

// Tries each mix of shortcuts on the pages as given, and each page size with none and with all.
pub fn Explorer.new(take layers: Layers, shortcuts: Shortcuts, max_tables: Int) -> Explorer {
  built = Layouts.build(layers, max_tables)
  var setups = shortcuts.mixes().map(mix => Setup { shortcuts: mix })
  for (_, layout) in built.resized() {
    setups.push_unique(Setup { layout, shortcuts: Shortcuts {} })
    setups.push_unique(Setup { layout, shortcuts })
  }

  trials = setups.map(setup => Trial { setup, experiment: Experiment(setup.shortcuts) })
  Explorer { layers, layouts: built, trials }
}

pub fn Explorer.add(edit self, access: Access) {
  @batch.push((access, mappings.translate(@layers.guest, @layers.host, access)))
  if @batch.size == batch_size { @run_batch() }
}

fn Explorer.run_batch(edit self) {
  @trials.parallel_each((_, edit trial) => {
    memory = @layouts.memory(trial.setup.layout)
    for (access, expected) in @batch { _ = trial.experiment.run(memory, access, expected) }
  })

  @batch.clear()
}

pub type Results { pub readonly layouts: Layouts, trials: List<Trial> }

pub fn Explorer.finish(take self) -> Results {
  @run_batch()
  Results { layouts: @layouts, trials: @trials }
}

pub fn Results.of(self, setup: Setup) -> read Experiment {
  trial = @trials.first_where(each_trial => each_trial.setup == setup)
    else panic("only setups that were tried are asked for")
  trial.experiment
}

pub fn Results.findings(self, shortcuts: Shortcuts) -> Findings {
  Findings {
    shortcuts,
    accesses_by_group: @of(Setup { shortcuts }).accesses_by_group,
    plain: breakdown_of(@of(Setup { shortcuts: Shortcuts {} })),
    helped: breakdown_of(@of(Setup { shortcuts })),
    mixes: shortcuts.mixes().map(mix => (mix, @of(Setup { shortcuts: mix }).walker.reads.total)),
    given_tables: @table_count(as_given),
    resized: @layouts.resized().map(
      ((sizes, layout)) => (
        sizes,
        LayoutCost {
          tables: @table_count(layout),
          without: @of(Setup { layout, shortcuts: Shortcuts {} }).walker.reads.total,
          using: @of(Setup { layout, shortcuts }).walker.reads.total,
        },
      )
    ),
    left_out: @layouts.left_out(),
  }
}

fn breakdown_of(experiment: Experiment) -> Breakdown {
  Breakdown(experiment.walker.reads, experiment.reads_by_group)
}

fn Results.table_count(self, layout: Layout) -> Int {
  memory = @layouts.memory(layout)
  memory.guest.count() + memory.host.count()
}

const small_stores = Shortcuts { tlb: 8, guest_walk: 2, nested_tlb: 4, host_walk: 2 }

fn explore(world: World) -> Results {
  var explorer = Explorer(world.layers(), small_stores, 16_384)
  for access in world.accesses { explorer.add(access) }
  explorer.finish()
}

test "no access is lost or repeated at the edge of a batch" {
  size = each(0, batch_size - 1, batch_size, batch_size + 1, 2 * batch_size + 5)
  world = World.new(7, size)
  findings = explore(world)
  for shortcuts in [Shortcuts {}, small_stores] {
    found = findings.of(Setup { shortcuts })
    expect found.accesses_by_group.sum() == size
    expect found.walker.reads.by_level[..] == model.trace_reads(world, shortcuts)
  }
}

test "every mix of shortcuts costs what the model says" (seed: u32) {
  world = World.new(seed, 60)
  findings = explore(world)
  for shortcuts in small_stores.mixes() {
    expect findings.of(Setup { shortcuts }).walker.reads.by_level[..]
      == model.trace_reads(world, shortcuts)
  }
}

test "every pair of page sizes costs what the model says" (seed: u32) {
  world = World.new(seed, 40)
  layers = world.layers()
  findings = explore(world)
  expect findings.layouts.resized().size == 9
  for (sizes, layout) in findings.layouts.resized() {
    resized = World {
      guest: worlds.lines_of(resize.with_pages_up_to(layers.guest, sizes.guest)),
      host: worlds.lines_of(resize.with_pages_up_to(layers.host, sizes.host)),
      accesses: world.accesses,
    }

    for shortcuts in [Shortcuts {}, small_stores] {
      found = findings.of(Setup { layout, shortcuts })
      expect found.walker.reads.by_level[..] == model.trace_reads(resized, shortcuts)
    }
  }
}

// The plain way to make the report: each figure comes from one walker, which takes the whole trace
// through a full set of tables.
import ./findings { Breakdown, Findings, Group, LayoutCost, group_count }
import ./layers { Layers }
import ./layouts { Layouts }
import ./mappings
import ./memory { Memory, tables_in }
import ./model { Model }
import ./paging { Access }
import ./resize
import ./shortcuts { Shortcuts }
import ./walker { Walker }
import ./worlds { World }

// Tries each mix of shortcuts on the pages as given, and each page size with none and with all.
pub fn plain_findings(world: World, shortcuts: Shortcuts, max_tables: Int) -> Findings {
  layers = world.layers()
  layouts = Layouts.build(layers, max_tables)
  given = layouts.as_given()
  var accesses_by_group = [0; group_count]
  for access in world.accesses { accesses_by_group[group_of(layers, access).position()] += 1 }

  Findings {
    shortcuts,
    accesses_by_group,
    plain: walk_trace(world, given, Shortcuts {}),
    helped: walk_trace(world, given, shortcuts),
    mixes: shortcuts.mixes().map(mix => (mix, walk_trace(world, given, mix).reads.total)),
    given_tables: table_count(given),
    resized: layouts.sizes()
      .map(sizes => (sizes, cost_of(world, layouts.resized(sizes), shortcuts))),
    left_out: layouts.left_out(),
  }
}

fn cost_of(world: World, memory: Memory, shortcuts: Shortcuts) -> LayoutCost {
  LayoutCost {
    tables: table_count(memory),
    without: walk_trace(world, memory, Shortcuts {}).reads.total,
    using: walk_trace(world, memory, shortcuts).reads.total,
  }
}

fn table_count(memory: Memory) -> Int {
  tables_in(memory.guest.tables) + tables_in(memory.host.tables)
}

// Whatever the tables' page sizes, the results and the groups are those of the mappings as given.
fn walk_trace(world: World, memory: Memory, shortcuts: Shortcuts) -> Breakdown {
  layers = world.layers()
  var walker = Walker(shortcuts), by_group = [0; group_count]
  for access in world.accesses {
    before = walker.reads.total
    expect walker.translate(memory, access) == mappings.translate(layers.guest, layers.host, access)
    by_group[group_of(layers, access).position()] += walker.reads.total - before
  }

  Breakdown(walker.reads, by_group)
}

fn group_of(layers: Layers, access: Access) -> Group {
  match mappings.translate(layers.guest, layers.host, access) {
    :guest_fault(_) => :guest_faults
    :host_fault(_, _) => :host_faults
    :reached(_) => {
      guest = layers.guest.find(access.address) else panic("the guest maps it")
      host = layers.host.find(guest.apply(access.address)) else panic("the host maps it")
      :pages(guest.page, host.page)
    }
  }
}

const small_stores = Shortcuts { tlb: 8, guest_walk: 2, nested_tlb: 4, host_walk: 2 }

test "accesses and reads go to the groups that the model says" (seed: u32) {
  world = World.new(seed)
  var slow = Model(world, small_stores), accesses = [0; 11], reads = [0; 11]
  for access in world.accesses {
    position = match model.outcome(world, access) {
      :reached(_) => {
        (guest, host) = model.page_levels(world, access.address)
        3 * (guest - 1) + (host - 1)
      }
      :guest_fault(_) => 9
      :host_fault(_, _) => 10
    }

    before = slow.reads.sum()
    slow.access(access)
    accesses[position] += 1
    reads[position] += slow.reads.sum() - before
  }

  found = plain_findings(world, small_stores, 100)
  expect found.accesses_by_group == accesses and found.helped.by_group == reads
}

test "every mix of shortcuts costs what the model says" (seed: u32) {
  world = World.new(seed, 60)
  worlds.with_memory(world.mapping_text(), memory => {
    for shortcuts in small_stores.mixes() {
      expect walk_trace(world, memory, shortcuts).reads.by_level[..]
        == model.trace_reads(world, shortcuts)
    }
  })
}

test "every pair of page sizes costs what the model says" (seed: u32) {
  world = World.new(seed, 40)
  layers = world.layers()
  layouts = Layouts.build(layers, 16_384)
  expect layouts.sizes().size == 9
  for sizes in layouts.sizes() {
    resized = World {
      guest: worlds.lines_of(resize.with_pages_up_to(layers.guest, sizes.guest)),
      host: worlds.lines_of(resize.with_pages_up_to(layers.host, sizes.host)),
      accesses: world.accesses,
    }

    for shortcuts in [Shortcuts {}, small_stores] {
      expect walk_trace(world, layouts.resized(sizes), shortcuts).reads.by_level[..]
        == model.trace_reads(resized, shortcuts)
    }
  }
}

import ./mapping_file
import ./model { Model }
import ./worlds { World }

const small_stores = Shortcuts { tlb: 8, guest_walk: 2, nested_tlb: 4, host_walk: 2 }

fn explore(world: World) -> Findings {
  var explorer = Explorer(mapping_file.parse(world.mapping_text()), small_stores, 9999)
  for access in world.accesses { explorer.add(access) }
  explorer.finish()
}

fn model_reads(world: World, shortcuts: Shortcuts) -> List<Int> {
  var slow = Model(world, shortcuts)
  for access in world.accesses { slow.access(access) }
  slow.reads
}

test "no access is lost or repeated at the edge of a batch" {
  size = each(0, batch_size - 1, batch_size, batch_size + 1, 2 * batch_size + 5)
  world = World.new(7, size)
  findings = explore(world)
  for shortcuts in [Shortcuts {}, small_stores] {
    found = findings.of(Setup { shortcuts })
    expect found.accesses_by_group.sum() == size
    expect found.walker.reads.by_level[..] == model_reads(world, shortcuts)
  }
}

test "every mix of shortcuts costs what the model says" (seed: u32) {
  world = World.new(seed, 60)
  findings = explore(world)
  for shortcuts in small_stores.mixes() {
    expect findings.of(Setup { shortcuts }).walker.reads.by_level[..]
      == model_reads(world, shortcuts)
  }
}

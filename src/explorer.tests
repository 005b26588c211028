import ./mapping_file
import ./model { Model }
import ./resize
import ./worlds { World }

const small_stores = Shortcuts { tlb: 8, guest_walk: 2, nested_tlb: 4, host_walk: 2 }

fn explore(world: World) -> Results {
  var explorer = Explorer(mapping_file.parse(world.mapping_text()), small_stores, 16_384)
  for access in world.accesses { explorer.add(access) }
  explorer.finish()
}

fn model_reads(world: World, shortcuts: Shortcuts) -> List<Int> {
  var slow = Model(world, shortcuts)
  for access in world.accesses { slow.access(access) }
  slow.reads
}

test "no access is lost or repeated at the edge of a batch" {
  size = each(0, batch_size - 1, batch_size, batch_size + 1, 2 * batch_size + 5)
  world = World.new(7, size)
  findings = explore(world)
  for shortcuts in [Shortcuts {}, small_stores] {
    found = findings.of(Setup { shortcuts })
    expect found.accesses_by_group.sum() == size
    expect found.walker.reads.by_level[..] == model_reads(world, shortcuts)
  }
}

test "every mix of shortcuts costs what the model says" (seed: u32) {
  world = World.new(seed, 60)
  findings = explore(world)
  for shortcuts in small_stores.mixes() {
    expect findings.of(Setup { shortcuts }).walker.reads.by_level[..]
      == model_reads(world, shortcuts)
  }
}

test "every pair of page sizes costs what the model says" (seed: u32) {
  world = World.new(seed, 40)
  file = mapping_file.parse(world.mapping_text())
  findings = explore(world)
  expect findings.layouts.resized().size == 9
  for (sizes, layout) in findings.layouts.resized() {
    resized = World {
      guest: worlds.lines_of(resize.with_pages_up_to(file.guest, sizes.guest)),
      host: worlds.lines_of(resize.with_pages_up_to(file.host, sizes.host)),
      accesses: world.accesses,
    }

    for shortcuts in [Shortcuts {}, small_stores] {
      found = findings.of(Setup { layout, shortcuts })
      expect found.walker.reads.by_level[..] == model_reads(resized, shortcuts)
    }
  }
}

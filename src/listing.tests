import sim
import tasks
import ./model { Model }
import ./worlds { World, with_memory }

test "each access is given the model's result and reads" (seed: u32) {
  world = World.new(seed)
  shortcuts = Shortcuts { tlb: 8, guest_walk: 2, nested_tlb: 4, host_walk: 2 }
  var listing = Listing(world.layers(), shortcuts, 9999), slow = Model(world, shortcuts)
  for access in world.accesses {
    before = slow.reads.sum()
    slow.access(access)
    expect listing.walk(access) == (model.outcome(world, access), slow.reads.sum() - before)
  }
}

test "a walk that disagrees with the mappings stops the run" {
  sim.allow_panics(1)
  expect tasks.isolated(() => with_memory("guest 0 0 4K 4K r\nhost 0 0 1M 4K r", memory => {
    var walker = Walker(Shortcuts {})
    _ = checked_walk(edit walker, memory, Access { kind: :read, address: 0 }, :reached(1))
  })) fails tasks.StopReport { .. }
}

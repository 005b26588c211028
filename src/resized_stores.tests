import ./benches { Bench, Slots, shortcuts_of }
import ./worlds { World }

test "each resized lane makes as many reads as the model" (seed: u32, slots: [Slots; 4]) {
  shortcuts = shortcuts_of(slots)
  bench = Bench(seed, shortcuts)
  marked = bench.after_guest_stores()
  var stores = ResizedStores(shortcuts, bench.machine, bench.lanes)
  stores.run(bench.machine, bench.lanes, bench.walks, marked)
  for lane in first_resized..lane_count {
    var slow = bench.model(lane, shortcuts)
    for access in bench.world.accesses { slow.access(access) }
    expect stores.reads[lane] == slow.reads.sum()
  }
}

test "a small machine's stores settle, and then give the same reads" {
  shortcuts = shortcuts_of([:two, :one, :usual, :usual])
  bench = Bench.of(World.small(each(1, 2, 3)), shortcuts)
  marked = bench.after_guest_stores()
  var stores = ResizedStores(shortcuts, bench.machine, bench.lanes)
  expect not stores.is_settled(bench.machine, bench.lanes, bench.walks)
  stores.run(bench.machine, bench.lanes, bench.walks, marked)
  expect stores.is_settled(bench.machine, bench.lanes, bench.walks)

  var unsettled = copy stores
  unsettled.run_all(bench.walks, marked, false)
  stores.run(bench.machine, bench.lanes, bench.walks, marked)
  expect stores.reads == unsettled.reads
}

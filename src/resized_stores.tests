import ./benches { Bench, Slots, shortcuts_of }
import ./model
import ./requests { Requests, Stops }
import ./worlds { World }

fn requests_of(bench: Bench) -> List<Request> {
  var found = Requests.new()
  found.list(Stops(bench.machine, bench.lanes), bench.walks, bench.after_guest_stores().asking)
  found.items()
}

test "each resized lane makes as many host reads as the model" (seed: u32, slots: [Slots; 4]) {
  shortcuts = shortcuts_of(slots)
  bench = Bench(seed, shortcuts)
  var stores = ResizedStores(shortcuts, bench.machine, bench.lanes)
  stores.run(bench.machine, bench.lanes, bench.walks.gigabytes, requests_of(bench))
  for lane in first_resized..lane_count {
    expect stores.reads[lane] == model.trace_reads(bench.world_in(lane), shortcuts)[4..].sum()
  }
}

test "a small machine's stores settle, and then give the same reads" {
  shortcuts = shortcuts_of([:two, :one, :usual, :usual])
  bench = Bench.of(World.small(each(1, 2, 3)), shortcuts)
  all = requests_of(bench)
  var stores = ResizedStores(shortcuts, bench.machine, bench.lanes)
  expect not stores.is_settled(bench.machine, bench.lanes, bench.walks.gigabytes)
  stores.run(bench.machine, bench.lanes, bench.walks.gigabytes, all)
  expect stores.is_settled(bench.machine, bench.lanes, bench.walks.gigabytes)

  var unsettled = copy stores
  unsettled.run_all(all, false)
  stores.run(bench.machine, bench.lanes, bench.walks.gigabytes, all)
  expect stores.reads == unsettled.reads
}

import ./benches { Bench, Slots, shortcuts_of }
import ./model

test "each lane is left with the model's reads" (seed: u32, slots: [Slots; 4]) {
  bench = Bench(seed, shortcuts_of(slots))
  var stores = GuestStores(shortcuts_of(slots), bench.lanes, bench.classes), marked = Marked.new()
  stores.run(bench.classes, bench.batch.padded().0, bench.walks.classes(), edit marked)
  for at in first_resized..lane_count {
    expect stores.reads[at] == model.trace_reads(bench.world_in(at), shortcuts_of(slots))[..4].sum()
  }

  for at, lane in bench.lanes[..first_resized] {
    found = marked.given.map(row => row[at])
    bench.expect_model_reads(found, at, Shortcuts { ..lane.shortcuts, nested_tlb: 0, host_walk: 0 })
    expect stores.reads[at] == found.sum(left => left.count_ones())
  }
}

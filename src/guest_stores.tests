import ./benches { Bench, Slots, shortcuts_of }

test "every lane is left with the model's reads" (seed: u32, slots: [Slots; 4]) {
  bench = Bench(seed, shortcuts_of(slots))
  var stores = GuestStores(shortcuts_of(slots), bench.lanes, bench.classes), marked = Marked.new()
  stores.run(bench.classes, bench.batch.addresses(), bench.walks.classes(), edit marked)
  for at, lane in bench.lanes {
    found = marked.resized.map(row => row[at])
    bench.expect_model_reads(found, at, Shortcuts { ..lane.shortcuts, nested_tlb: 0, host_walk: 0 })
    if at >= half_width { continue }
    expect marked.given.map(row => row[at]) == found
    expect stores.reads_left[at] == found.sum(left => left.count_ones())
  }
}

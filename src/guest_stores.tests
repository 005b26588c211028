import ./benches { Bench, Slots, shortcuts_of }
import ./shortcuts { Shortcuts }

test "every lane is left with the model's reads" (seed: u32, slots: [Slots; 4]) {
  shortcuts = shortcuts_of(slots)
  bench = Bench(seed, shortcuts)
  var rows = List.filled(bench.batch.size, [Marks(0); lane_count])
  var tlb = Tlb(shortcuts.tlb, bench.classes.marks)
  var cache = GuestWalkCache(shortcuts.guest_walk, bench.lanes)
  tlb.run(bench.batch.addresses(), bench.walks.classes(), bench.classes.marks, edit rows)
  cache.run(bench.batch.addresses(), edit rows)
  for at, lane in bench.lanes {
    bench.expect_model_reads(rows, at, Shortcuts { ..lane.shortcuts, nested_tlb: 0, host_walk: 0 })
    expect cache.reads_left[at] == rows.sum(row => row[at].count_ones())
  }
}

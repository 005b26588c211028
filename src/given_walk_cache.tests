import ./benches { Bench, Slots, shortcuts_of }
import ./given_nested_tlb { NestedTlb }
import ./lanes { first_resized }
import ./worlds { World }

test "each given lane is left with the model's reads, after both of the host's stores" (
  seed: u32,
  slots: [Slots; 4],
) {
  shortcuts = shortcuts_of(slots)
  bench = Bench(seed, shortcuts)
  var rows = bench.after_guest_stores().given
  var nested = NestedTlb(shortcuts.nested_tlb, bench.machine, bench.lanes)
  var cache = GivenWalkCache(shortcuts.host_walk, bench.machine, bench.lanes)
  nested.run(bench.walks, edit rows)
  cache.run(bench.machine, bench.lanes, bench.walks, edit rows)
  for at, lane in bench.lanes[..first_resized] {
    bench.expect_model_reads(rows.map(row => row[at]), at, lane.shortcuts)
  }
}

test "a small machine's cache settles, and then gives the same reads" {
  shortcuts = shortcuts_of([:two, :one, :one, :usual])
  bench = Bench.of(World.small(1), shortcuts)
  var cache = GivenWalkCache(shortcuts.host_walk, bench.machine, bench.lanes)
  var rows = bench.after_guest_stores().given, expected = copy rows
  expect not cache.is_settled(bench.machine, bench.lanes, bench.walks)
  var warming = copy rows
  cache.run(bench.machine, bench.lanes, bench.walks, edit warming)
  expect cache.is_settled(bench.machine, bench.lanes, bench.walks)

  var unsettled = copy cache
  unsettled.run_level2(bench.walks, [0; half_width], edit expected)
  unsettled.run_upper_levels(bench.walks, edit expected)
  cache.run(bench.machine, bench.lanes, bench.walks, edit rows)
  expect rows == expected
}

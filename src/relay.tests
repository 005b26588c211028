import system { FakeStdin }
import ./benches { findings_of }
import ./machine { Machine }
import ./mapping_file
import ./shortcuts { Shortcuts }
import ./worlds { World }

const small_stores = Shortcuts { tlb: 4, guest_walk: 2, nested_tlb: 4, host_walk: 8 }

// Three cores race for the pieces. Each read of standard input gets twice as much as the last, from
// 4 KB up, so a long comment after each part puts the next one in another piece.
fn race(world: World, parts: [Text]) -> Findings {
  study = Study(Machine.of(mapping_file.parse(world.mapping_text()), 100), small_stores)
  trace = List.filled_by(parts.size, n => "{parts[n]}{"#".repeat(4096 << n)}\n").join("")
  simulate(only: [], () => {
    with Stdin = FakeStdin.new(trace) { run(study, Pieces.open(none), 3) }
  })
}

test "however the cores take turns, the findings are those of one" {
  world = World.small(5, 24)
  parts =
    List.filled_by(4, n => World { ..world, accesses: world.accesses.chunk(n, 6) }.trace_text())
  expect race(world, parts) == findings_of(world, small_stores, 100, 24)
}

test "the first bad line is the one that's reported, and no core is left waiting" {
  expect race(World.small(5, 0), ["r 0\n", "r 0\nwrong\n", "wrong\n", "r 0\n"]) fails BadLine {
    number: 4,
    ..,
  }
}

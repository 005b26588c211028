import system { FakeStdin }
import ./benches { findings_of }
import ./machine { Machine }
import ./mapping_file
import ./shortcuts { Shortcuts }
import ./worlds { World }

const small_stores = Shortcuts { tlb: 4, guest_walk: 2, nested_tlb: 4, host_walk: 8 }

// Standard input comes in pieces of any size, and three cores race for them.
fn race(world: World, trace: Str) -> Findings {
  study = Study(Machine.of(mapping_file.parse(world.mapping_text()), 100), small_stores)
  with Stdin = FakeStdin.new(trace) { run(study, Pieces.open(none), 3) }
}

test "however the cores take turns, the findings are those of one" {
  world = World.small(5, 24)
  expected = findings_of(world, small_stores, 100, 24)
  simulate(only: [], () => expect race(world, world.trace_text()) == expected)
}

test "the first bad line is the one that's reported, and no core is left waiting" {
  world = World.small(5, 12)
  trace = "{world.trace_text()}\nwrong\nr 0\nwrong\n{world.trace_text()}"
  simulate(only: [], () => expect race(world, trace) fails BadLine { number: 14, .. })
}

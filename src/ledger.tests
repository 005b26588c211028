import system { FakeStdin }
import ./benches { Slots, shortcuts_of }
import ./machine { Machine }
import ./model { Model }
import ./shortcuts { Shortcuts }
import ./worlds { World, layers_of }

fn ledger_of(mapping_text: Str, trace_text: Str, shortcuts: Shortcuts) -> Ledger {
  layers = layers_of(mapping_text)
  study = Study(Machine.of(layers, 100), shortcuts)
  with Stdin = FakeStdin.new(trace_text) {
    var input = Pieces.open(none)
    Ledger.of(study, Survey(layers), edit input)
  }
}

test "each access is counted where the model counts it, with the model's reads" (
  seed: u32,
  slots: [Slots; 4],
) {
  world = World.of_regions(seed)
  var slow = Model(world, shortcuts_of(slots))
  var movable = Map<RegionStart, Cost>(), refused = [Cost {}; 5]
  for access in world.accesses {
    before = slow.reads.sum()
    slow.access(access)
    start = access.address.round_down(1 << 21)
    label = model.obstacle(world, start)
    if Obstacle.all.find_where(obstacle => label == obstacle.label) is some(at) {
      refused[at].add(slow.reads.sum() - before)
    } else {
      movable.get_or_insert(start, Cost {}).add(slow.reads.sum() - before)
    }
  }

  ledger = ledger_of(world.mapping_text(), world.trace_text(), shortcuts_of(slots))
  expect ledger.movable == movable and ledger.refused == refused
  expect ledger.total == Cost { accesses: world.accesses.size, reads: slow.reads.sum() }
}

test "regions that can't be moved don't pile up, and are counted the same once forgotten" {
  trace = List.filled_by(600, n => "r {((n % 300) << 22).hex(1)}\n").join("")
  ledger = ledger_of("guest 0 0 1G 1G r\nhost 0 0 1G 2M r", trace, Shortcuts {})
  expect ledger.movable.is_empty() and ledger.recent_obstacles.size <= 2
  expect ledger.refused.map(cost => cost.accesses) == [88, 0, 512, 0, 0]
}

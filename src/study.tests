import sim
import ./benches { Slots, findings_of, shortcuts_of }
import ./explorer { Explorer }
import ./mapping_file
import ./worlds { World }

fn plain_findings(world: World, shortcuts: Shortcuts, max_tables: Int) -> Findings {
  var explorer = Explorer(mapping_file.parse(world.mapping_text()), shortcuts, max_tables)
  for access in world.accesses { explorer.add(access) }
  explorer.finish().findings(shortcuts)
}

test "the findings are the plain walker's, however the trace is cut" (
  seed: u32,
  slots: [Slots; 4],
) {
  world = if seed % 2 == 0 { World.new(seed, 300) } else { World.small(seed, 300) }
  max_tables = sim.one_of([100, 600, 16_384])
  expect findings_of(world, shortcuts_of(slots), max_tables, sim.one_of([1, 20, 129, 300]))
    == plain_findings(world, shortcuts_of(slots), max_tables)
}

test "every set of shortcuts has a lane for each of its mixes" {
  shortcuts =
    shortcuts_of([each(:off, :two), each(:off, :two), each(:off, :two), each(:off, :usual)])
  world = World.small(3, 100)
  expect findings_of(world, shortcuts, 100, 25) == plain_findings(world, shortcuts, 100)
}

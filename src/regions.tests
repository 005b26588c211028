import ./model
import ./worlds { World, layers_of }

fn obstacles(mapping_text: Str, starts: [u64]) -> List<Text?> {
  layers = layers_of(mapping_text)
  survey = Survey(layers)
  starts.map(start => {
    _ = survey.judge(start) catch obstacle { return "{obstacle.label}" }
    none
  })
}

test "each region is judged as the model does" (seed: u32) {
  world = if seed % 4 == 0 { World.small(seed, 40) } else { World.of_regions(seed) }
  expect obstacles(world.mapping_text(), world.regions())
    == world.regions().map(start => model.obstacle(world, start))
}

test "the generated regions meet each obstacle, and none" {
  var found = Set<Text>()
  for seed in 0..12 {
    world = World.of_regions(u32(seed))
    found.extend(obstacles(world.mapping_text(), world.regions()).map(label => label else "none"))
  }

  expect found.size == Obstacle.all.size + 1
}

test "one page is enough to keep a region where it is" {
  (lines, expected): (Str, Text?) = each(
    ("host 1ff000 1ff000 4K 4K rw", none),
    ("", "not mapped"),
    ("host 1ff000 1ff000 4K 4K r", "mixed permissions"),
    ("host 1ff000 0 4K 4K rw", "shared"),
    ("host 1ff000 1ff000 4K 4K rw\nguest 200000 1ff000 4K 4K -", "shared"),
    ("host 1ff000 1ff000 4K 4K rw\nhost 200000 0 4K 4K -\nguest 200000 200000 4K 4K -", "shared"),

    // No guest-virtual address leads to the host's second mapping of that page.
    ("host 1ff000 1ff000 4K 4K rw\nhost 200000 0 4K 4K rw", none),
  )
  expect obstacles("guest 0 0 2M 4K rw\nhost 0 0 2044K 4K rw\n{lines}", [0]) == [expected]
}

test "large pages are in the way only if both layers have them, or the guest's is 1G" {
  (guest, host) = (each("4K", "2M", "1G"), each("4K", "2M", "1G"))
  expected: Text? = match (guest, host) {
    ("4K", _) | ("2M", "4K") => none
    ("1G", "4K") => "in a 1G page"
    else => "already large"
  }

  expect obstacles("guest 0 0 1G {guest} r\nhost 0 0 1G {host} r", [0x20_0000]) == [expected]
}

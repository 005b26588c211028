import ./resize
import ./tables
import ./worlds { World, layers_of }

fn mapping_of(line: Str) -> Mapping { layers_of("guest {line}").guest.mappings[0] }

fn sized(layer: Layer, sizing: Sizing) -> Layer {
  if sizing.largest is some(size) { resize.with_pages_up_to(layer, size) } else { layer }
}

test "a tree has the tables and pages that resizing its mappings gives" (seed: u32) {
  world = World.new(seed)
  layer = world.layers().guest
  var tree = Tree(9999)
  for mapping in reverse layer.mappings { expect tree.add(mapping) }

  var landings = Map<Int, Landing>()
  tree.each_extent(extent => { landings[extent.position] = extent.landing })
  expect tree.table_count == tables.count(layer)
  for sizing in Sizing.all {
    expected = sized(layer, sizing)
    expect tree.table_counts()[Int(sizing)] == tables.count(expected)
    for access in world.accesses.filter(each_access => paging.is_canonical(each_access.address)) {
      (position, entry) = tree.walk(access.address)
      mapping = expected.find(access.address) else {
        expect entry == Entry.absent()
        continue
      }

      landing = try landings.get(position)
      start = access.address.round_down(PageSize.all[landing.given - 1].bytes)
      expect entry.permissions() == mapping.permissions
      expect entry.address() + (access.address - start) == mapping.apply(access.address)
      expect landing.level(sizing) == mapping.page.level
    }
  }
}

test "pages of two sizes can add up to a gigabyte" {
  (second, counts) = each(
    ("200000 40200000 1022M 2M r", [4, 515, 3, 2]),
    ("200000 40200000 1022M 2M rw", [4, 515, 3, 3]),
    ("200000 40400000 1022M 2M r", [4, 515, 3, 3]),
    ("200000 40200000 1020M 2M r", [4, 514, 3, 3]),
  )
  var tree = Tree(9)
  expect tree.add(mapping_of("0 40000000 2M 4K r")) and tree.add(mapping_of(second))
  expect tree.table_counts() == counts
}

test "no address is mapped twice, whichever page is larger" {
  lines = ["7ffff000 0 8K 4K -", "7fe00000 0 2M 4K -", "7fe00000 0 2M 2M -", "40000000 0 1G 1G -"]
  var tree = Tree(9)
  expect tree.add(mapping_of(each(lines)))
  expect not tree.add(mapping_of(each(lines)))
}

test "a tree stops at its limit of tables" {
  (line, limit, fits) =
    each(("0 0 4M 4K r", 5, true), ("0 0 4M 4K r", 4, false), ("0 0 128T 4K r", 1 << 20, false))
  var tree = Tree(limit)
  expect tree.add(mapping_of(line)) == fits
}

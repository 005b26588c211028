import ./mapping_file
import ./model
import ./worlds { World }

fn guest_of(lines: [Str]) -> Layer {
  mapping_file.parse(lines.map(line => "guest {line}").join("\n")).guest
}

fn resized(lines: [Str], largest: PageSize) -> List<Mapping> {
  with_pages_up_to(guest_of(lines), largest).mappings
}

test "large pages go in the middle, and smaller ones at the ends" {
  expect resized(["3fdff000 7fdff000 0x40402000 4K r"], :huge)
    == guest_of([
      "3fdff000 7fdff000 4K 4K r",
      "3fe00000 7fe00000 2M 2M r",
      "40000000 80000000 1G 1G r",
      "80000000 c0000000 2M 2M r",
      "80200000 c0200000 4K 4K r",
    ]).mappings
  expect resized(["ffffffffc0000000 0 1G 1G r"], :large)
    == guest_of(["ffffffffc0000000 0 1G 2M r"]).mappings
}

test "two mappings share a page only if one carries on from the other" {
  expect resized(["0 0 1M 4K rw", "100000 100000 1M 4K rw"], :large)
    == guest_of(["0 0 2M 2M rw"]).mappings

  second = each("100000 100000 1M 4K r", "100000 101000 1M 4K rw", "101000 100000 1M 4K rw")
  expect resized(["0 0 1M 4K rw", second], :large) == guest_of(["0 0 1M 4K rw", second]).mappings
}

test "a target that's out of step keeps small pages" {
  expect resized(["0 1000 8M 4K r"], :huge) == guest_of(["0 1000 8M 4K r"]).mappings
}

// Whether one mapping has the whole page around an address, and leads it to an aligned target.
fn could_be_page(runs: [Mapping], address: u64, page: PageSize) -> Bool {
  start = address.round_down(page.bytes)
  runs.any(run => {
    run.covers(start)
      and run.covers(start + (page.bytes - 1))
      and run.apply(start) % page.bytes == 0
  })
}

test "every result is kept, with the largest pages that fit" (
  seed: u32,
  guest_page: PageSize,
  host_page: PageSize,
) {
  world = World.new(seed)
  file = mapping_file.parse(world.mapping_text())
  guest = with_pages_up_to(file.guest, guest_page)
  host = with_pages_up_to(file.host, host_page)
  for mapping in guest.mappings + host.mappings {
    expect (mapping.first | mapping.target | (mapping.last +% 1)) % mapping.page.bytes == 0
  }

  runs = with_pages_up_to(file.guest, :small).mappings
  for access in world.accesses {
    expect mappings.translate(guest, host, access) == model.outcome(world, access)
    expect guest.find(access.address)?.page == PageSize.all.last_where(page => {
      page.level <= guest_page.level and could_be_page(runs, access.address, page)
    })
  }
}

// Covers the same addresses with pages of another size, to ask what that size would cost.
import ./mappings { Layer, Mapping }
import ./model
import ./paging { PageSize }
import ./worlds { World, layers_of }

// Uses the largest pages, up to `largest`, that keep every address's target and permissions. A page
// has to be aligned at both ends of its mapping, so some addresses may need smaller ones.
pub fn with_pages_up_to(layer: Layer, largest: PageSize) -> Layer {
  var resized = Layer.new()
  for run in joined(layer) {
    for piece in cover(run, largest) { resized.push(piece) }
  }

  resized
}

// Joins each mapping to the one before if it just carries on from there. Page sizes are ignored.
fn joined(layer: Layer) -> List<Mapping> {
  var runs = List<Mapping>()
  for mapping in layer.mappings {
    if runs.last() is some(run) and carries_on(run, mapping) {
      runs[runs.size - 1] = Mapping { ..run, last: mapping.last }
    } else {
      runs.push(mapping)
    }
  }

  runs
}

fn carries_on(run: Mapping, next: Mapping) -> Bool {
  next.first - run.last == 1
    and next.target == run.apply(run.last) + 1
    and next.permissions == run.permissions
}

// Puts pages of this size in the middle of a run, and smaller ones in what's left at each end.
fn cover(run: Mapping, page: PageSize) -> List<Mapping> {
  if page is :small { return [Mapping { ..run, page }] }
  smaller = PageSize.all[Int(page) - 1]

  length = run.last - run.first + 1
  start = (page.bytes - run.first % page.bytes) % page.bytes
  if run.first % page.bytes != run.target % page.bytes or length < start + page.bytes {
    return cover(run, smaller)
  }

  end = start + (length - start).round_down(page.bytes)
  var pieces = List<Mapping>()
  if start > 0 { pieces.append(cover(slice(run, 0, start), smaller)) }
  pieces.push(Mapping { ..slice(run, start, end), page })
  if end < length { pieces.append(cover(slice(run, end, length), smaller)) }
  pieces
}

// The part of a run between two offsets.
fn slice(run: Mapping, start: u64, end: u64) -> Mapping {
  Mapping {
    ..run,
    first: run.first + start,
    last: run.first + (end - 1),
    target: run.target + start,
  }
}

fn guest_of(lines: [Str]) -> Layer {
  layers_of(lines.map(line => "guest {line}").join("\n")).guest
}

fn resized(lines: [Str], largest: PageSize) -> List<Mapping> {
  with_pages_up_to(guest_of(lines), largest).mappings
}

test "large pages go in the middle, and smaller ones at the ends" {
  expect resized(["3fdff000 7fdff000 0x40402000 4K r"], :huge)
    == guest_of([
      "3fdff000 7fdff000 4K 4K r",
      "3fe00000 7fe00000 2M 2M r",
      "40000000 80000000 1G 1G r",
      "80000000 c0000000 2M 2M r",
      "80200000 c0200000 4K 4K r",
    ]).mappings
  expect resized(["ffffffffc0000000 0 1G 1G r"], :large)
    == guest_of(["ffffffffc0000000 0 1G 2M r"]).mappings
}

test "two mappings share a page only if one carries on from the other" {
  expect resized(["0 0 1M 4K rw", "100000 100000 1M 4K rw"], :large)
    == guest_of(["0 0 2M 2M rw"]).mappings

  second = each("100000 100000 1M 4K r", "100000 101000 1M 4K rw", "101000 100000 1M 4K rw")
  expect resized(["0 0 1M 4K rw", second], :large) == guest_of(["0 0 1M 4K rw", second]).mappings
}

test "a target that's out of step keeps small pages" {
  expect resized(["0 1000 8M 4K r"], :huge) == guest_of(["0 1000 8M 4K r"]).mappings
}

// Whether one mapping has the whole page around an address, and leads it to an aligned target.
fn could_be_page(runs: [Mapping], address: u64, page: PageSize) -> Bool {
  start = address.round_down(page.bytes)
  runs.any(run => {
    run.covers(start)
      and run.covers(start + (page.bytes - 1))
      and run.apply(start) % page.bytes == 0
  })
}

test "every result is kept, with the largest pages that fit" (
  seed: u32,
  guest_page: PageSize,
  host_page: PageSize,
) {
  world = World.new(seed)
  layers = world.layers()
  guest = with_pages_up_to(layers.guest, guest_page)
  host = with_pages_up_to(layers.host, host_page)
  for mapping in guest.mappings + host.mappings {
    expect (mapping.first | mapping.target | (mapping.last +% 1)) % mapping.page.bytes == 0
  }

  runs = with_pages_up_to(layers.guest, :small).mappings
  for access in world.accesses {
    expect mappings.translate(guest, host, access) == model.outcome(world, access)
    expect guest.find(access.address)?.page == PageSize.all.last_where(page => {
      page.level <= guest_page.level and could_be_page(runs, access.address, page)
    })
  }
}

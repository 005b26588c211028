// Makes up mappings and traces for the tests. Addresses are crowded around the edges of mappings
// and of tables, so that walks share tables, and every kind of fault comes up.
import random { Rng }
import ./layers { Layers }
import ./mapping_file
import ./mappings { Layer }
import ./memory { GuestTables, HostTables, Memory }
import ./paging { Access, Kind }

// One line of a mapping file. `level` is 1 for 4K pages, 2 for 2M and 3 for 1G.
pub data Line { from: u64, to: u64, length: u64, level: Int, permissions: Text }

// Each layer's lines are in order.
pub data World { guest: List<Line>, host: List<Line>, accesses: List<Access> }

const page_bytes: [u64; 4] = [0, 1 << 12, 1 << 21, 1 << 30]
const gaps: [u64; 8] = [0, 0, 0, 0x1000, 0x1f_e000, 1 << 21, 1 << 30, 1 << 39]

pub fn World.new(seed: u32, access_count: Size = 150) -> World {
  var rng = random.new(seed)
  var host = make_lines(edit rng, 0, [0, 0x1000, 1 << 30, 1 << 51])
  host.push(Line { from: 1 << 47, to: 1 << 40, length: 1 << 26, level: 2, permissions: "r" })

  targets = host.flat_map(line => [line.from, line.from + line.length - 1])
  guest = make_lines(edit rng, 0, targets) + make_lines(edit rng, 0xffff_8000_0000_0000, targets)
  World { guest, host, accesses: make_accesses(edit rng, guest, access_count) }
}

// A machine of a few gigabytes. Its guest's tables are strewn over host pages of mixed sizes, many
// of which share a slot, and its data lies among them.
pub fn World.small(seed: u32, access_count: Size = 150) -> World {
  var rng = random.new(seed), host = List<Line>(), next: u64 = 0
  for number in 0..8 {
    level = pick(edit rng, if number < 6 { [1, 1, 1, 1, 2] } else { [1, 2, 2, 3, 3] })
    from = (next + pick(edit rng, [u64(0), 0xf000, 1 << 21, 1 << 25])).round_up(page_bytes[level])
    length = page_bytes[level] * (if level == 1 { pick(edit rng, [u64(1), 2, 3, 512]) } else { 1 })
    permissions = pick(edit rng, ["rwx", "rwx", "rwx", "rx", "wx"])
    host.push(Line { from, to: from + (1 << 32), length, level, permissions })
    next = from + length
  }

  host.push(Line { from: 5 << 30, to: 0, length: 1 << 26, level: 2, permissions: "r" })
  targets = host.flat_map(line => [line.from, line.from + line.length - 1])
  guest = make_lines(edit rng, 0, targets) + make_lines(edit rng, 0xffff_8000_0000_0000, targets)
  World { guest, host, accesses: make_accesses(edit rng, guest, access_count) }
}

const region: u64 = 1 << 21

// A few neighboring regions at each end of the guest's addresses, of which many can be moved. Most
// lines lead to memory of their own, and the rest overlap another's, if only by a page.
pub fn World.of_regions(seed: u32, access_count: Size = 60) -> World {
  var rng = random.new(seed)
  var host = tile(edit rng, 0, 20, 1 << 32), guest = tile(edit rng, 0, 8, 0)
  guest += tile(edit rng, 0 -% 3 * region, 3, 14 * region)
  if rng.chance(0.5) {
    huge = Line { from: 1 << 30, to: 1 << 30, length: 1 << 30, level: 3, permissions: "rw" }
    guest.insert(guest.partition_point(line => line.from < huge.from), huge)
    host += tile(edit rng, 1 << 30, 3, 1 << 33)
  }

  host.push(Line { from: 5 << 30, to: 0, length: region, level: 2, permissions: "r" })
  World { guest, host, accesses: make_accesses(edit rng, guest, access_count) }
}

// Maps some regions from `start` up, with a few holes, to addresses from `target` up.
fn tile(edit rng: Rng, start: u64, count: u64, target: u64) -> List<Line> {
  var lines = List<Line>(), done: u64 = 0, free = target
  while done < count * region {
    level = if done % region == 0 and rng.chance(0.35) { 2 } else { 1 }
    lengths = [0x1000, region / 2, region - done % region, region, 2 * region]
    length = min(pick(edit rng, lengths).round_up(page_bytes[level]), count * region - done)
    to = if free > target and rng.chance(0.08) {
      (free - 0x1000).round_down(page_bytes[level])
    } else {
      free.round_up(page_bytes[level])
    }

    permissions = if rng.chance(0.9) { "rw" } else { pick(edit rng, ["rwx", "r", "-"]) }
    if lines.is_empty() or rng.chance(0.95) {
      lines.push(Line { from: start + done, to, length, level, permissions })
    }

    done += length
    free = (to + length).round_up(if rng.chance(0.7) { region } else { 0x1000 })
  }

  lines
}

fn make_accesses(edit rng: Rng, guest: [Line], access_count: Size) -> List<Access> {
  var accesses = List<Access>()
  for _ in 0..access_count {
    address = if rng.chance(0.3) and accesses.size > 0 {
      pick(edit rng, accesses.last_items(4)).address ^ u64(rng.below(0x2000))
    } else {
      address_near(edit rng, pick(edit rng, guest))
    }

    accesses.push(Access { kind: pick(edit rng, Kind.all), address })
  }

  accesses
}

fn pick<T: Copy>(edit rng: Rng, items: [T]) -> T { items[rng.below(items.size)] }

fn make_lines(edit rng: Rng, start: u64, targets: [u64]) -> List<Line> {
  var lines = List<Line>(), next = start
  for _ in 0..1 + rng.below(5) {
    level = pick(edit rng, [1, 1, 1, 1, 2, 2, 2, 3])
    page = page_bytes[level]
    from = (next + pick(edit rng, gaps)).round_up(page)
    pages: u64 = if level == 1 {
      pick(edit rng, [u64(1), 3, 511, 1030])
    } else {
      u64(1 + rng.below(2))
    }

    // Some lines carry on where the last one led, so that the two can share a larger page.
    to = if lines.last() is some(last) and rng.chance(0.3) {
      last.to + last.length
    } else {
      pick(edit rng, targets)
    }

    permissions = pick(edit rng, ["rwx", "rwx", "rwx", "rwx", "rw", "rx", "r", "wx", "-"])
    lines.push(Line { from, to: to.round_down(page), length: pages * page, level, permissions })
    next = from + pages * page
  }

  lines
}

fn address_near(edit rng: Rng, line: Line) -> u64 {
  match rng.below(8) {
    0 => line.from -% 1
    1 => line.from +% line.length -% u64(rng.below(2))
    2 => line.from ^ (u64(1) << (12 + rng.below(52)))
    3 | 4 => line.from + u64(rng.below(Int(line.length)))
    else => line.from +% u64(rng.below(0x3000))
  }
}

pub fn lines_of(layer: Layer) -> List<Line> {
  layer.mappings.map(mapping => Line {
    from: mapping.first,
    to: mapping.target,
    length: mapping.last - mapping.first + 1,
    level: mapping.page.level,
    permissions: ["-", "r", "w", "rw", "x", "rx", "wx", "rwx"][mapping.permissions],
  })
}

pub fn World.mapping_text(self) -> Text {
  var text = ""
  for (side, lines) in [("guest", @guest), ("host", @host)] {
    for line in reverse lines {
      page = ["4K", "2M", "1G"][line.level - 1]
      text.add(
        "{side} {line.from.hex(1)} {line.to.hex(1)} {line.length} {page} {line.permissions}\n"
      )
    }
  }

  text
}

// The first address of each region that the accesses touch.
pub fn World.regions(self) -> List<u64> {
  Set.of(@accesses.map(access => access.address.round_down(region))).keys()
}

pub fn World.trace_text(self) -> Text {
  @accesses.map(access => "{access.kind.letter} {access.address.hex(1)}\n").join("")
}

pub fn World.layers(self) -> Layers { layers_of(@mapping_text()) }

// For mappings that have no moves.
pub fn layers_of(mapping_text: Str) -> Layers { mapping_file.parse(mapping_text).unmoved }

pub fn with_memory(mapping_text: Str, body: fn(Memory)) {
  layers = layers_of(mapping_text)
  guest = GuestTables.build(layers.guest, layers.host, layers.tables_start, 9999)
  host = HostTables.build(layers.host, 9999)
  body(Memory { guest, host })
}

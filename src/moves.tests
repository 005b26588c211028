import random { Rng }
import ./mapping_file { Problem }
import ./model
import ./paging { Access, Kind, Outcome }
import ./regions { Clash }
import ./worlds { Line, World }

fn moved(text: Str, max_tables: Int = 9999) -> Layers { make(mapping_file.parse(text), max_tables) }

// Most of the regions that can be moved, in any order, and the world with those moved.
fn make_some(world: World, seed: u32) -> (List<u64>, World) {
  var rng = random.new(seed)
  starts = world.regions().filter(start => model.obstacle(world, start) is none and rng.chance(0.8))
  layers = moved(starts.map(start => "move {start.hex(1)}\n").join("") + world.mapping_text())
  (
    starts,
    World { ..world, guest: worlds.lines_of(layers.guest), host: worlds.lines_of(layers.host) },
  )
}

test "moves leave the mappings as the model writes them" (seed: u32) {
  world = World.of_regions(seed)
  (starts, after) = make_some(world, seed)
  expect after == model.with_moves(world, starts)
}

fn without_address(outcome: Outcome) -> Outcome {
  match outcome {
    :reached(_) => :reached(0)
    :guest_fault(_) => outcome
    :host_fault(reason, _) => :host_fault(reason, 0)
  }
}

test "no move changes what's allowed, or which addresses share memory" (seed: u32) {
  world = World.of_regions(seed)
  after = make_some(world, seed).1
  for access in world.accesses {
    expect without_address(model.outcome(after, access))
      == without_address(model.outcome(world, access))
    expect model.sharers(after, access.address) == model.sharers(world, access.address)
  }
}

// Each page of the region has the same fate in both worlds, and still shares no memory.
fn is_unchanged(before: World, after: World, start: u64) -> Bool {
  List.filled_by(512, n => start + u64(n) * 4096).all(address => {
    model.sharers(after, address).all(sharer => sharer == address) and Kind.all.all(kind => {
      access = Access { kind, address }
      without_address(model.outcome(after, access))
        == without_address(model.outcome(before, access))
    })
  })
}

// Makes some moves of both forms, and returns the reason if they're refused.
fn try_targets(seed: u32) -> Text? {
  world = World.of_regions(seed)
  var rng = random.new(seed), lines = "", targets = Map<u64, u64>(), others = List<u64>()
  for start in world.regions().filter(first => model.obstacle(world, first) is none) {
    if targets.is_empty() or rng.chance(0.1) {
      target = u64(rng.below(22)) << 21
      targets[start] = target
      lines.add("move {start.hex(1)} to {target.hex(1)}\n")
    } else if rng.chance(0.7) {
      others.push(start)
      lines.add("move {start.hex(1)}\n")
    }
  }

  written = model.with_moves(model.with_targets(world, targets), others)
  is_harmless = targets.all((start, _) => is_unchanged(world, written, start))
  layers = moved(lines + world.mapping_text()) catch BadLine(bad) {
    expect not is_harmless
    return bad.problem.cut_text(": ").1
  }

  expect is_harmless
  expect worlds.lines_of(layers.guest) == written.guest
    and worlds.lines_of(layers.host) == written.host
  none
}

test "targets are refused just if they'd do harm, and else work as if written out" (seed: u32) {
  _ = try_targets(seed)
}

test "the generated targets meet each clash, and none" {
  expect Set.of(List.filled_by(60, seed => try_targets(u32(seed)) else "none"))
    == Set.of(Clash.all.map(clash => "{clash.label}") + ["shared", "none"])
}

const plain = "guest 0 0 4M 4K r\nhost 0 0 8M 4K r\n"

test "the earliest line whose move can't be made is named" {
  expect moved("move 0\nmove 800000000000\n{plain}move 400000") fails BadLine {
    number: 2,
    problem: "0x800000000000 can't be moved: not mapped",
  }
}

test "fresh pages may end at either limit, but not pass it" {
  (line, space) = each(
    ("guest 400000 ffffffdff000 4K 4K r", Space.guest_physical),
    ("host ffffffc00000 0 4K 4K r", :guest_physical),
    ("host 800000 fffffffdff000 4K 4K r", :host_physical),
  )
  page = try moved("{plain}{line}\nmove 0").host.mappings.last()
  expect (if space is :guest_physical { page.last } else { page.targets().last }) == space.end - 1
  expect moved("{plain}{line}\nmove 0\nmove 200000") fails BuildError.no_room_to_move(2, space)
}

test "mappings that are only valid with their moves are refused" {
  expect moved("{plain}tables 800000\nmove 0") fails BuildError.start_unreadable(0x80_0000)
  expect moved("{plain}tables 7fc000\nmove 0") fails BuildError.no_room(5, 4)
  expect moved(
    "guest 0 0 8M 4K r\nhost 0 0 8M 2M r\nmove 0{each("", " to 0")}",
    6,
  ) fails BuildError.too_many_tables(7)
}

// Two regions over the host's first 4M. The host also has 2M that the guest doesn't use.
const rented = "guest 0 0 4M 4K rw\nhost 0 0 6M 4K rx\n"

fn problem_in(lines: Str) -> Text? {
  _ = moved("{lines}\n{rented}") catch BadLine(bad) { return "{bad.number}: {bad.problem}" }
  none
}

test "a move's addresses have to be aligned, and its target below 2^48" {
  (line, problem) = each(
    ("move 0x100000", Problem.unaligned_move),
    ("move 1000 to 200000", :unaligned_move),
    ("move 0 to 201000", :unaligned_target),
    ("move 0 to 1000000000000", :past_guest_end),
    ("move 0 to ffffffffffe00000", :past_guest_end),
  )
  expect problem_in("\n{line}") == "2: {problem.message}"
}

test "a region may not be moved twice" {
  expect problem_in("move 0x200000{each("", " to 0")}\nmove 0\nmove 200000{each("", " to 0")}")
    == "3: repeated address: 0x200000 is also moved by line 1"
}

test "a target is refused if one page of it would change an access's fate, or be shared" {
  (lines, reason) = each(
    ("", "not mapped by the host"),
    ("host 7ff000 7ff000 4K 4K x", "different host permissions"),
    ("host 7ff000 7ff000 4K 4K rwx", "different host permissions"),
    ("host 7ff000 600000 4K 4K rx", "shared"),
    ("host 7ff000 3ff000 4K 4K rx", "shared"),
    ("host 7ff000 7ff000 4K 4K rx\nguest 400000 7ff000 4K 4K -", "shared"),
  )
  expect problem_in("host 600000 600000 2044K 4K rx\nmove 0 to 600000\n{lines}")
    == "2: 0x0 can't be moved to 0x600000: {reason}"
}

test "of two targets that share memory, if only one page, the later is refused" {
  (frame, target) = each(("7ff000", "0x600000"), ("400000", "0x400000"))
  host = "host 600000 600000 2044K 4K rx\nhost 7ff000 {frame} 4K 4K rx"
  expect problem_in("{host}\nmove 0 to 600000\nmove 200000 to {target}")
    == "4: 0x200000 can't be moved to {target}: shared with line 3"
}

test "a region may stay where it is, or go where another has left" {
  lines = each(
    "move 0 to 0",
    "move 0 to 200000\nmove 200000 to 0",
    "move 0 to 200000\nmove 200000 to 400000",
    "move 0 to 200000\nmove 200000",
    "move 0 to 600000\nhost 600000 0 2M 2M rx",
  )
  expect problem_in(lines) is none
}

test "a target may differ in what the guest refuses anyway" {
  expect problem_in("move 0 to 600000\nhost 600000 600000 1M 4K r\nhost 700000 700000 1M 4K rx")
    is none

  closed = "guest 400000 400000 2M 4K -"
  expect problem_in("move 400000 to 600000\n{closed}\nguest 600000 600000 4K 4K r") is none
  expect problem_in("move 400000 to 0\n{closed}") == "1: 0x400000 can't be moved to 0x0: shared"
}

test "a target is never a fresh page" {
  expect problem_in("move 200000\nmove 0 to 600000")
    == "2: 0x0 can't be moved to 0x600000: not mapped by the host"

  layers = moved("{rented}guest 400000 400000 2M 4K -\nmove 400000 to 600000\nmove 0")
  expect layers.guest.mappings.map(mapping => mapping.target) == [0x80_0000, 0x20_0000, 0x60_0000]
}

test "a move with a target needs no room for a fresh page" {
  full = "{rented}host ffffffe00000 fffffffe00000 2M 2M r\n"
  expect moved("{full}move 0 to ffffffe00000").host.mappings == moved(full).host.mappings
}

test "a target's sharing is judged last, and otherwise the earliest line is named" {
  expect problem_in("move 200000 to 800000\nmove 0 to 800000\nmove 800000")
    == "1: 0x200000 can't be moved to 0x800000: not mapped by the host"
  expect problem_in("move 0 to 200000\nmove 800000") == "2: 0x800000 can't be moved: not mapped"
}

// The kinds of mistake, in the order that they're reported.
type Rank = unreadable | overlap | bad_move | shared_target

const aliased_target = "0x400000 can't be moved to 0xa00000: shared"
const unmapped_region = "0x800000 can't be moved: not mapped"
const unmapped_target = "0x0 can't be moved to 0x800000: not mapped by the host"
const too_far = "guest-physical addresses lie below 2^48"
const mapped_twice = "0x0 is also mapped by line 1"
const target_missing = "to needs one guest-physical address"
const unaligned_address = "unaligned address: a region starts at a multiple of 2M"
const unaligned_target = "unaligned target: a 2M page starts at a multiple of 2M"

// What's wrong with each line by itself, after `four_lines`. A line with a `region` is also wrong
// if an earlier one has the same.
table Sample   | line: Str                      | region: u64? | rank: Rank?    | problem: Str {
  plain        | "move 0"                       | 0            | none           | ""
  elsewhere    | "move 0 to 600000"             | 0            | none           | ""
  in_place     | "move 200000 to 200000"        | 0x20_0000    | none           | ""
  aliased      | "move 400000 to a00000"        | 0x40_0000    | :shared_target | aliased_target
  unmapped     | "move 800000"                  | 0x80_0000    | :bad_move      | unmapped_region
  no_host      | "move 0 to 800000"             | 0            | :bad_move      | unmapped_target
  odd_start    | "move 1000"                    | none         | :bad_move      | unaligned_address
  odd_both     | "move 1000 to 1000"            | none         | :bad_move      | unaligned_address
  odd_target   | "move 0 to 1000"               | none         | :bad_move      | unaligned_target
  odd_and_far  | "move 800000 to 1000000001000" | none         | :bad_move      | unaligned_target
  far_target   | "move 0 to 1000000000000"      | none         | :bad_move      | too_far
  twice        | "guest 0 0 4K 4K r"            | none         | :overlap       | mapped_twice
  no_target    | "move 0 to"                    | none         | :unreadable    | target_missing
  odd_and_junk | "move 1000 to 2M"              | none         | :unreadable    | unaligned_address
  far_tables   | "tables 1000000000000"         | none         | :unreadable    | too_far
  far_host     | "host 1000000000000 0 4K 4K r" | none         | :unreadable    | too_far
}

const four_lines = """
  guest 0 0 6M 4K rw
  host 0 0 8M 4K rx
  host a00000 a00000 1M 4K rx
  host b00000 a00000 1M 4K rx

  """

fn expect_first_mistake(samples: [Sample]) {
  var mistakes = List<(Rank, Int, Text)>()
  for at, sample in samples {
    if sample.region is some(region)
        and samples[..at].find_where(other => other.region == region) is some(first) {
      problem = "repeated address: 0x{region.hex(1)} is also moved by line {first + 5}"
      mistakes.push((:bad_move, at + 5, problem))
    } else if sample.rank is some(rank) {
      mistakes.push((rank, at + 5, sample.problem))
    }
  }

  text = four_lines + samples.map(sample => sample.line).join("\n")
  if mistakes.min_by(mistake => (Int(mistake.0), mistake.1)) is some((_, number, problem)) {
    expect moved(text) fails BadLine { number, problem }
  } else {
    _ = moved(text)
  }
}

test "of any three lines' mistakes, the earliest of the first rank is reported" {
  for first in Sample.all {
    for second in Sample.all {
      for third in Sample.all { expect_first_mistake([first, second, third]) }
    }
  }
}

const half: u64 = 1 << 20

// Five regions lie over the host's first 10M. Each 1M of its next 10M leads to any of a few frames,
// or if the guest allows nothing, perhaps nowhere.
fn crowded_world(edit rng: Rng) -> World {
  permissions = if rng.chance(0.8) { "r" } else { "-" }
  guest = Line { from: 0, to: 0, length: 10 * half, level: 1, permissions }
  var host: List<Line> = [Line { ..guest, permissions: "r" }]
  for n in 10..20 {
    if permissions == "-" and rng.chance(0.3) { continue }
    host.push(Line { ..host[0], from: u64(n) * half, to: u64(rng.below(18)) * half, length: half })
  }

  World { guest: [guest], host, accesses: [] }
}

// Who shares memory with a region: itself or an unmoved address, and the earlier lines that do.
data Sharers { has_own_or_unmoved: Bool, earlier: List<Int> }

// Moves some regions, in any order. Returns the sharers of the one that has to be blamed, if any.
fn try_blame(seed: u32) -> Sharers? {
  var rng = random.new(seed)
  world = crowded_world(edit rng)
  var starts = List.filled_by(5, n => u64(n) * region_bytes), targets = Map<u64, u64>(), lines = ""
  rng.shuffle(edit starts)
  starts.truncate(3 + rng.below(3))
  for start in starts {
    if rng.chance(0.8) { targets[start] = u64(rng.below(10)) * region_bytes }
    to = if targets.get(start) is some(target) { " to {target.hex(1)}" } else { "" }
    lines.add("move {start.hex(1)}{to}\n")
  }

  written = model.with_moves(
    model.with_targets(world, targets),
    starts.filter(start => not targets.has(start)),
  )
  for at, start in starts {
    target = targets.get(start) else continue
    movers = [start, start + half].flat_map(address => {
      others = model.sharers(written, address).filter(other => other != address)
      others.map(other => starts.find(other.round_down(region_bytes)))
    })

    sharers = Sharers {
      has_own_or_unmoved: movers.any(mover => mover is none or mover == at),
      earlier: List.filled_by(at, n => n + 1).filter(number => movers.has(number - 1)),
    }

    if not sharers.has_own_or_unmoved and sharers.earlier.is_empty() { continue }
    ending = if sharers.earlier.first() is some(number) { " with line {number}" } else { "" }
    expect moved(lines + world.mapping_text()) fails BadLine {
      number: at + 1,
      problem: "0x{start.hex(1)} can't be moved to 0x{target.hex(1)}: shared{ending}",
    }

    return sharers
  }

  _ = moved(lines + world.mapping_text())
  none
}

test "the line that's blamed for sharing, and the one that it names, are the model's" (seed: u32) {
  _ = try_blame(seed)
}

test "the generated moves share with no earlier line, one or two, and with more besides" {
  found = List.filled_by(1500, seed => try_blame(u32(seed)))
  kinds =
    found.map(blamed => blamed.map(sharers => (sharers.has_own_or_unmoved, sharers.earlier.size)))
  expect kinds.has(none) and kinds.has((true, 0)) and kinds.has((true, 1))
  expect kinds.has((false, 1)) and kinds.has((false, 2))
}

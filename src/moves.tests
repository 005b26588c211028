import random
import ./mapping_file { Problem }
import ./model
import ./paging { Access, Kind, Outcome }
import ./regions { Clash }
import ./worlds { World }

pub fn moved(text: Str, max_tables: Int = 9999) -> Layers {
  make(mapping_file.parse(text), max_tables)
}

// Most of the regions that can be moved, in any order, and the world with those moved.
fn make_some(world: World, seed: u32) -> (List<u64>, World) {
  var rng = random.new(seed)
  starts = world.regions().filter(start => model.obstacle(world, start) is none and rng.chance(0.8))
  layers = moved(starts.map(start => "move {start.hex(1)}\n").join("") + world.mapping_text())
  (
    starts,
    World { ..world, guest: worlds.lines_of(layers.guest), host: worlds.lines_of(layers.host) },
  )
}

test "moves leave the mappings as the model writes them" (seed: u32) {
  world = World.of_regions(seed)
  (starts, after) = make_some(world, seed)
  expect after == model.with_moves(world, starts)
}

fn without_address(outcome: Outcome) -> Outcome {
  match outcome {
    :reached(_) => :reached(0)
    :guest_fault(_) => outcome
    :host_fault(reason, _) => :host_fault(reason, 0)
  }
}

test "no move changes what's allowed, or which addresses share memory" (seed: u32) {
  world = World.of_regions(seed)
  after = make_some(world, seed).1
  for access in world.accesses {
    expect without_address(model.outcome(after, access))
      == without_address(model.outcome(world, access))
    expect model.sharers(after, access.address) == model.sharers(world, access.address)
  }
}

// Each page of the region has the same fate in both worlds, and still shares no memory.
fn is_unchanged(before: World, after: World, start: u64) -> Bool {
  List.filled_by(512, n => start + u64(n) * 4096).all(address => {
    model.sharers(after, address).all(sharer => sharer == address) and Kind.all.all(kind => {
      access = Access { kind, address }
      without_address(model.outcome(after, access))
        == without_address(model.outcome(before, access))
    })
  })
}

// Makes some moves of both forms, and returns the reason if they're refused.
fn try_targets(seed: u32) -> Text? {
  world = World.of_regions(seed)
  var rng = random.new(seed), lines = "", targets = Map<u64, u64>(), others = List<u64>()
  for start in world.regions().filter(first => model.obstacle(world, first) is none) {
    if targets.is_empty() or rng.chance(0.1) {
      target = u64(rng.below(22)) << 21
      targets[start] = target
      lines.add("move {start.hex(1)} to {target.hex(1)}\n")
    } else if rng.chance(0.7) {
      others.push(start)
      lines.add("move {start.hex(1)}\n")
    }
  }

  written = model.with_moves(model.with_targets(world, targets), others)
  is_harmless = targets.all((start, _) => is_unchanged(world, written, start))
  layers = moved(lines + world.mapping_text()) catch BadLine(bad) {
    expect not is_harmless
    return bad.problem.cut_text(": ").1
  }

  expect is_harmless
  expect worlds.lines_of(layers.guest) == written.guest
    and worlds.lines_of(layers.host) == written.host
  none
}

test "targets are refused just if they'd do harm, and else work as if written out" (seed: u32) {
  _ = try_targets(seed)
}

test "the generated targets meet each clash, and none" {
  expect Set.of(List.filled_by(60, seed => try_targets(u32(seed)) else "none"))
    == Set.of(Clash.all.map(clash => "{clash.label}") + ["shared", "none"])
}

const plain = "guest 0 0 4M 4K r\nhost 0 0 8M 4K r\n"

test "the earliest line whose move can't be made is named" {
  expect moved("move 0\nmove 800000000000\n{plain}move 400000") fails BadLine {
    input: :mappings,
    number: 2,
    problem: "0x800000000000 can't be moved: not mapped",
  }
}

test "fresh pages may end at either limit, but not pass it" {
  (line, space) = each(
    ("guest 400000 ffffffdff000 4K 4K r", Space.guest_physical),
    ("host ffffffc00000 0 4K 4K r", :guest_physical),
    ("host 800000 fffffffdff000 4K 4K r", :host_physical),
  )
  page = try moved("{plain}{line}\nmove 0").host.mappings.last()
  expect (if space is :guest_physical { page.last } else { page.targets().last }) == space.end - 1
  expect moved("{plain}{line}\nmove 0\nmove 200000") fails BuildError.no_room_to_move(2, space)
}

test "mappings that are only valid with their moves are refused" {
  expect moved("{plain}tables 800000\nmove 0") fails BuildError.start_unreadable(0x80_0000)
  expect moved("{plain}tables 7fc000\nmove 0") fails BuildError.no_room(5, 4)
  expect moved(
    "guest 0 0 8M 4K r\nhost 0 0 8M 2M r\nmove 0{each("", " to 0")}",
    6,
  ) fails BuildError.too_many_tables(7)
}

// Two regions over the host's first 4M. The host also has 2M that the guest doesn't use.
const rented = "guest 0 0 4M 4K rw\nhost 0 0 6M 4K rx\n"

fn problem_in(lines: Str) -> Text? {
  _ = moved("{lines}\n{rented}") catch BadLine(bad) { return "{bad.number}: {bad.problem}" }
  none
}

test "a move's addresses have to be aligned, and its target below 2^48" {
  (line, problem) = each(
    ("move 0x100000", Problem.unaligned_move),
    ("move 1000 to 200000", :unaligned_move),
    ("move 0 to 201000", :unaligned_target),
    ("move 0 to 1000000000000", :past_guest_end),
    ("move 0 to ffffffffffe00000", :past_guest_end),
  )
  expect problem_in("\n{line}") == "2: {problem.message}"
}

test "a region may not be moved twice" {
  expect problem_in("move 0x200000{each("", " to 0")}\nmove 0\nmove 200000{each("", " to 0")}")
    == "3: repeated address: 0x200000 is also moved by line 1"
}

test "a target is refused if one page of it would change an access's fate, or be shared" {
  (lines, reason) = each(
    ("", "not mapped by the host"),
    ("host 7ff000 7ff000 4K 4K x", "different host permissions"),
    ("host 7ff000 7ff000 4K 4K rwx", "different host permissions"),
    ("host 7ff000 600000 4K 4K rx", "shared"),
    ("host 7ff000 3ff000 4K 4K rx", "shared"),
    ("host 7ff000 7ff000 4K 4K rx\nguest 400000 7ff000 4K 4K -", "shared"),
  )
  expect problem_in("host 600000 600000 2044K 4K rx\nmove 0 to 600000\n{lines}")
    == "2: 0x0 can't be moved to 0x600000: {reason}"
}

test "of two targets that share memory, if only one page, the later is refused" {
  (frame, target) = each(("7ff000", "0x600000"), ("400000", "0x400000"))
  host = "host 600000 600000 2044K 4K rx\nhost 7ff000 {frame} 4K 4K rx"
  expect problem_in("{host}\nmove 0 to 600000\nmove 200000 to {target}")
    == "4: 0x200000 can't be moved to {target}: shared with line 3"
}

test "a region may stay where it is, or go where another has left" {
  lines = each(
    "move 0 to 0",
    "move 0 to 200000\nmove 200000 to 0",
    "move 0 to 200000\nmove 200000 to 400000",
    "move 0 to 200000\nmove 200000",
    "move 0 to 600000\nhost 600000 0 2M 2M rx",
  )
  expect problem_in(lines) is none
}

test "a target may differ in what the guest refuses anyway" {
  expect problem_in("move 0 to 600000\nhost 600000 600000 1M 4K r\nhost 700000 700000 1M 4K rx")
    is none

  closed = "guest 400000 400000 2M 4K -"
  expect problem_in("move 400000 to 600000\n{closed}\nguest 600000 600000 4K 4K r") is none
  expect problem_in("move 400000 to 0\n{closed}") == "1: 0x400000 can't be moved to 0x0: shared"
}

test "a target is never a fresh page" {
  expect problem_in("move 200000\nmove 0 to 600000")
    == "2: 0x0 can't be moved to 0x600000: not mapped by the host"

  layers = moved("{rented}guest 400000 400000 2M 4K -\nmove 400000 to 600000\nmove 0")
  expect layers.guest.mappings.map(mapping => mapping.target) == [0x80_0000, 0x20_0000, 0x60_0000]
}

test "a move with a target needs no room for a fresh page" {
  full = "{rented}host ffffffe00000 fffffffe00000 2M 2M r\n"
  expect moved("{full}move 0 to ffffffe00000").host.mappings == moved(full).host.mappings
}

test "a target's sharing is judged last, and otherwise the earliest line is named" {
  expect problem_in("move 200000 to 800000\nmove 0 to 800000\nmove 800000")
    == "1: 0x200000 can't be moved to 0x800000: not mapped by the host"
  expect problem_in("move 0 to 200000\nmove 800000") == "2: 0x800000 can't be moved: not mapped"
}

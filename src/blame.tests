import random { Rng }
import ./model
import ./moves { moved }
import ./regions { region_bytes }
import ./worlds { Line, World }

const half: u64 = 1 << 20

// Five regions lie over the host's first 10M. Each 1M of its next 10M leads to any of a few frames,
// or if the guest allows nothing, perhaps nowhere.
fn crowded_world(edit rng: Rng) -> World {
  permissions = if rng.chance(0.8) { "r" } else { "-" }
  guest = Line { from: 0, to: 0, length: 10 * half, level: 1, permissions }
  var host: List<Line> = [Line { ..guest, permissions: "r" }]
  for n in 10..20 {
    if permissions == "-" and rng.chance(0.3) { continue }
    host.push(Line { ..host[0], from: u64(n) * half, to: u64(rng.below(18)) * half, length: half })
  }

  World { guest: [guest], host, accesses: [] }
}

// Who shares memory with a region: itself or an unmoved address, and the earlier lines that do.
data Sharers { has_own_or_unmoved: Bool, earlier: List<Int> }

// Moves some regions, in any order. Returns the sharers of the one that has to be blamed, if any.
fn try_blame(seed: u32) -> Sharers? {
  var rng = random.new(seed)
  world = crowded_world(edit rng)
  var starts = List.filled_by(5, n => u64(n) * region_bytes), targets = Map<u64, u64>(), lines = ""
  rng.shuffle(edit starts)
  starts.truncate(3 + rng.below(3))
  for start in starts {
    if rng.chance(0.8) { targets[start] = u64(rng.below(10)) * region_bytes }
    to = if targets.get(start) is some(target) { " to {target.hex(1)}" } else { "" }
    lines.add("move {start.hex(1)}{to}\n")
  }

  written = model.with_moves(
    model.with_targets(world, targets),
    starts.filter(start => not targets.has(start)),
  )
  for at, start in starts {
    target = targets.get(start) else continue
    movers = [start, start + half].flat_map(address => {
      others = model.sharers(written, address).filter(other => other != address)
      others.map(other => starts.find(other.round_down(region_bytes)))
    })

    sharers = Sharers {
      has_own_or_unmoved: movers.any(mover => mover is none or mover == at),
      earlier: List.filled_by(at, n => n + 1).filter(number => movers.has(number - 1)),
    }

    if not sharers.has_own_or_unmoved and sharers.earlier.is_empty() { continue }
    ending = if sharers.earlier.first() is some(number) { " with line {number}" } else { "" }
    expect moved(lines + world.mapping_text()) fails BadLine {
      input: :mappings,
      number: at + 1,
      problem: "0x{start.hex(1)} can't be moved to 0x{target.hex(1)}: shared{ending}",
    }

    return sharers
  }

  _ = moved(lines + world.mapping_text())
  none
}

test "the line that's blamed for sharing, and the one that it names, are the model's" (seed: u32) {
  _ = try_blame(seed)
}

test "the generated moves share with no earlier line, one or two, and with more besides" {
  found = List.filled_by(1500, seed => try_blame(u32(seed)))
  kinds =
    found.map(blamed => blamed.map(sharers => (sharers.has_own_or_unmoved, sharers.earlier.size)))
  expect kinds.has(none) and kinds.has((true, 0)) and kinds.has((true, 1))
  expect kinds.has((false, 1)) and kinds.has((false, 2))
}

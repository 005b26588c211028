// A slow model of the whole machine. It builds no tables and calls none of the program's code: it
// works out what each entry would hold by searching the mappings.
import ./paging { Access, Outcome }
import ./shortcuts { Shortcuts }
import ./worlds { Line, World }

// `reads` has the guest's levels 4 to 1, then the host's for guest tables, then the host's for
// data.
pub type Model {
  world: World,
  homes: Map<(Int, u64), u64>,
  tlb: Seen,
  guest_walk: Seen,
  nested_tlb: Seen,
  host_walk: Seen,
  pub reads: List<Int>,
}

// Which entry was last seen in each slot of each level. What it held doesn't affect the reads.
type Seen { slots: Int, latest: Map<(Int, u64), u64> = Map() }

fn Seen.note(edit self, address: u64, level: Int) {
  number = address / span(level)
  if @slots > 0 { @latest[(level, number % u64(@slots))] = number }
}

fn Seen.has(self, address: u64, level: Int) -> Bool {
  number = address / span(level)
  @slots > 0 and @latest.get((level, number % u64(@slots))) == number
}

// The level at which a walk starts, given the upper entries that have been seen.
fn Seen.first_level(self, address: u64) -> Int {
  [1, 2, 3].first_where(level => @has(address, level + 1)) else 4
}

// How many bytes one entry of this level stands for.
fn span(level: Int) -> u64 { 4096 * u64(512).pow(level - 1) }

fn line_at(lines: [Line], address: u64) -> Line? {
  lines.first_where(line => address >= line.from and address - line.from < line.length)
}

fn follow(line: Line, address: u64) -> u64 { address - line.from + line.to }

// A walk goes on below an entry only if there's a smaller page somewhere within that entry.
fn has_table_below(lines: [Line], address: u64, level: Int) -> Bool {
  size = span(level)
  lines.any(line => {
    line.level < level
      and line.from / size <= address / size <= (line.from + (line.length - 1)) / size
  })
}

pub fn Model.new(world: World, shortcuts: Shortcuts) -> Model {
  Model {
    world,
    homes: table_homes(world),
    tlb: Seen { slots: shortcuts.tlb },
    guest_walk: Seen { slots: shortcuts.guest_walk },
    nested_tlb: Seen { slots: shortcuts.nested_tlb },
    host_walk: Seen { slots: shortcuts.host_walk },
    reads: List.filled(12, 0),
  }
}

// The guest-physical address of each guest table, by the level and number of the entry above it.
fn table_homes(world: World) -> Map<(Int, u64), u64> {
  var tables = Set.of([(5, u64(0))])
  for line in world.guest {
    for region in Int(line.from / span(2))..=Int((line.from + (line.length - 1)) / span(2)) {
      for level in reverse line.level + 1..5 {
        tables.add((level, u64(region) * span(2) / span(level)))
      }
    }
  }

  waiting = tables.keys()
  var homes = Map<(Int, u64), u64>(), frames = Set<u64>()
  for line in world.host.filter(each_line => each_line.permissions.contains("r")) {
    for offset in 0..Int(line.length) by 4096 {
      if homes.size == waiting.size { return homes }
      if frames.has(line.to + u64(offset)) { continue }
      frames.add(line.to + u64(offset))
      homes[waiting[homes.size]] = line.from + u64(offset)
    }
  }

  homes
}

// Where the guest's table of this level is for an address, if it has one.
pub fn Model.home(self, address: u64, level: Int) -> u64? {
  @homes.get(if level == 4 { (5, u64(0)) } else { (level + 1, address / span(level + 1)) })
}

pub fn outcome(world: World, access: Access) -> Outcome {
  letter = match access.kind {
    :read => "r"
    :write => "w"
    :execute => "x"
  }

  guest = line_at(world.guest, access.address) else return :guest_fault(:unmapped)
  if not guest.permissions.contains(letter) { return :guest_fault(:denied) }
  middle = follow(guest, access.address)
  host = line_at(world.host, middle) else return :host_fault(:unmapped, middle)
  if not host.permissions.contains(letter) { return :host_fault(:denied, middle) }
  :reached(follow(host, middle))
}

// The levels of the guest's page and the host's, for an address that both map.
pub fn page_levels(world: World, address: u64) -> (Int, Int) {
  guest = line_at(world.guest, address) else panic("the guest maps it")
  host = line_at(world.host, follow(guest, address)) else panic("the host maps it")
  (guest.level, host.level)
}

// Adds the reads that one access makes.
pub fn Model.access(edit self, access: Access) {
  address = access.address
  if 0x8000_0000_0000 <= address < 0xffff_8000_0000_0000 { return }

  if outcome(@world, access) is :reached(_) {
    (guest_level, host_level) = page_levels(@world, address)
    if @tlb.has(address, min(guest_level, host_level)) { return }
    @tlb.note(address, min(guest_level, host_level))
  }

  first_level = @guest_walk.first_level(address)
  if first_level == 4 { @find_table(5, 0) }
  for level in reverse 1..first_level + 1 {
    @reads[4 - level] += 1
    if not has_table_below(@world.guest, address, level) { break }
    @find_table(level, address / span(level))
    @guest_walk.note(address, level)
  }

  if outcome(@world, access) is :guest_fault(_) { return }
  guest = line_at(@world.guest, address) else panic("the guest allowed it")
  @host_walk(follow(guest, address), 8)
}

// The reads that the world's whole trace makes, in the order of `Model.reads`.
pub fn trace_reads(world: World, shortcuts: Shortcuts) -> List<Int> {
  var slow = Model(world, shortcuts)
  for access in world.accesses { slow.access(access) }
  slow.reads
}

fn Model.find_table(edit self, level: Int, number: u64) {
  @host_walk(@homes.get((level, number)) else panic("every table has a home"), 4)
}

fn Model.host_walk(edit self, address: u64, first_count: Int) {
  if line_at(@world.host, address) is some(line) {
    if @nested_tlb.has(address, line.level) { return }
    @nested_tlb.note(address, line.level)
  }

  for level in reverse 1..@host_walk.first_level(address) + 1 {
    @reads[first_count + 4 - level] += 1
    if not has_table_below(@world.host, address, level) { break }
    @host_walk.note(address, level)
  }
}

// Guest-virtual addresses from `from` up, which one line of each layer leads to those from `to` up.
data Link { from: u64, to: u64, length: u64, guest: Line, host: Line }

fn links(world: World) -> List<Link> {
  var found = List<Link>()
  for guest in world.guest {
    for host in world.host {
      (start, end) =
        (max(guest.to, host.from), min(guest.to + guest.length, host.from + host.length))
      if start >= end { continue }
      from = guest.from + (start - guest.to)
      found.push(Link { from, to: follow(host, start), length: end - start, guest, host })
    }
  }

  found
}

// How many of these guest-virtual addresses are in the region that starts at `first`.
fn bytes_in_region(from: u64, length: u64, first: u64) -> u64 {
  (low, high) = (max(from, first), min(from + (length - 1), first + (span(2) - 1)))
  if low <= high { high - low + 1 } else { 0 }
}

// Whether an address of the region leads through `link` to where `other` also leads.
fn shares(link: Link, other: Link, first: u64) -> Bool {
  (start, end) = (max(link.to, other.to), min(link.to + link.length, other.to + other.length))
  link != other
    and start < end
    and bytes_in_region(link.from + (start - link.to), end - start, first) > 0
}

// Every guest-virtual address that leads where this one does, whatever the permissions.
pub fn sharers(world: World, address: u64) -> List<u64> {
  guest = line_at(world.guest, address) else return []
  host = line_at(world.host, follow(guest, address)) else return []
  target = follow(host, follow(guest, address))
  links(world)
    .filter(link => link.to <= target < link.to + link.length)
    .map(link => link.from + (target - link.to))
    .sorted()
}

// Why the region that starts at `first` can't be moved, if it can't.
pub fn obstacle(world: World, first: u64) -> Text? {
  all = links(world)
  own = all.filter(link => bytes_in_region(link.from, link.length, first) > 0)
  if own.sum(link => bytes_in_region(link.from, link.length, first)) < span(2) {
    return "not mapped"
  }

  if own.any(link => link.guest.permissions != own[0].guest.permissions)
      or own.any(link => link.host.permissions != own[0].host.permissions) {
    return "mixed permissions"
  }

  if own.all(link => link.guest.level > 1 and link.host.level > 1) { return "already large" }
  if own.any(link => link.guest.level == 3) { return "in a 1G page" }
  if own.any(link => all.any(other => shares(link, other, first))) { return "shared" }
  none
}

// The world as it would be written with these regions moved.
pub fn with_moves(world: World, starts: [u64]) -> World {
  size = span(2)
  guest_end = (
    world.guest.map(line => line.to + line.length) + world.host.map(line => line.from + line.length)
  ).max() else 0
  host_end = world.host.map(line => line.to + line.length).max() else 0
  var moved = copy world
  for n, from in starts.sorted() {
    guest = line_at(world.guest, from) else panic("it can be moved")
    host = line_at(world.host, follow(guest, from)) else panic("it can be moved")
    (middle, to) =
      (guest_end.round_up(size) + u64(n) * size, host_end.round_up(size) + u64(n) * size)
    moved.guest = moved.guest.flat_map(line => outside_region(line, from))
    moved.guest.push(Line { ..guest, from, to: middle, length: size, level: 2 })
    moved.host.push(Line { ..host, from: middle, to, length: size, level: 2 })
  }

  moved.guest.sort_by(line => line.from)
  moved
}

// The world as it would be written with each of these regions as a 2M guest page at its target.
pub fn with_targets(world: World, targets: Map<u64, u64>) -> World {
  var moved = copy world
  for from, to in targets {
    guest = line_at(world.guest, from) else panic("it can be moved")
    moved.guest = moved.guest.flat_map(line => outside_region(line, from))
    moved.guest.push(Line { ..guest, from, to, length: span(2), level: 2 })
  }

  moved.guest.sort_by(line => line.from)
  moved
}

fn outside_region(line: Line, first: u64) -> List<Line> {
  inside = bytes_in_region(line.from, line.length, first)
  if inside == 0 { return [line] }
  before = max(first, line.from) - line.from
  skipped = before + inside
  [
    Line { ..line, length: before },
    Line {
      ..line,
      from: line.from +% skipped,
      to: line.to + skipped,
      length: line.length - skipped,
    },
  ].filter(part => part.length > 0)
}

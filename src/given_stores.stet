// The nested TLB and the host's walk cache, for the lanes that have the pages as given.
//
// Some of those lanes look up all four of the guest's tables for every access. So each route has
// its slots and tags worked out ahead of time, and there's no branch on what an access needs.
import cpu/simd512
import ./bank { Bank, no_tag }
import ./classes { ending_count }
import ./host_cache { HostWalkCache, after_settled_hits, prefix_of }
import ./lanes { Half, Lane, first_resized, half_width }
import ./machine { Machine, Route }
import ./marks { Marks, Part, data_part }
import ./paging { Level, top_level }
import ./store { SlotCount }
import ./walks { Walks }

fn given_lanes_with(all_lanes: [Lane], is_chosen: fn(Lane) -> Bool) -> Half {
  row = lanes.those_with(all_lanes[..first_resized], is_chosen)
  var half = [Marks(0); half_width]
  half.copy_from(row[..half_width])
  half
}

// A route has one for each of its tables, from level 1 up.
data TableLookup { slot: u32, tag: u32 = no_tag }

// How to find the slot for the data, by an access's ending.
data DataLookup { shift: u32, first_slot: u32, slot_mask: u32, skipped: Marks }

// One bank has the slots for all three page sizes, and then a spare one for each part of a walk. A
// lookup that can't change anything goes to its part's spare, so that it doesn't wait for another.
pub type NestedTlb {
  bank: Bank<half_width>,
  enabled: Half,
  for_tables: List<[TableLookup; 4]>,
  high_tags: List<[u32; 4]>,  // for the same tables
  for_data: [DataLookup; ending_count],
}

pub fn NestedTlb.new(slots: SlotCount, machine: Machine, all_lanes: [Lane]) -> NestedTlb {
  size = max(slots, 1)
  lookups = machine.routes.map(route => table_lookups(machine, route, size))
  var for_data = [data_lookup(0, size); ending_count]
  for ending in 1..ending_count { for_data[ending] = data_lookup(u32(ending), size) }
  NestedTlb {
    bank: Bank(3 * size + 5, machine.has_wide_pages()),
    enabled: given_lanes_with(all_lanes, lane => lane.shortcuts.nested_tlb > 0),
    for_tables: lookups.map(pair => pair.0),
    high_tags: lookups.map(pair => pair.1),
    for_data,
  }
}

// A table in the same host page as the next one down is counted as a hit, which its spare slot
// always gives. Any lane that looks for it goes on to look for that one, and the cost is the same.
fn table_lookups(machine: Machine, route: Route, size: Int) -> ([TableLookup; 4], [u32; 4]) {
  var lookups = [TableLookup { slot: 0 }; 4], high_tags = [no_tag; 4]
  var below: (Int, u64)? = none
  for level in 1..=top_level {
    lookups[level - 1].slot = u32(3 * size + level)
    home = machine.home(route, :given, level) else continue
    host_level = home.landing.given
    tag = prefix_of(home.page, host_level)
    if below == (host_level, tag) { continue }
    below = (host_level, tag)
    lookups[level - 1].tag = u32.wrap(tag)
    high_tags[level - 1] = u32(tag >> 32)
    lookups[level - 1].slot = u32((host_level - 1) * size + Int(tag % u64(size)))
  }

  (lookups, high_tags)
}

fn data_lookup(ending: u32, size: Int) -> DataLookup {
  landing = classes.host_landing(ending)
  if landing is some(found) and found.is_mapped() {
    given = found.given
    return DataLookup {
      shift: u32(9 * (given - 1)),
      first_slot: u32((given - 1) * size),
      slot_mask: u32(size - 1),
      skipped: marks.down_to(data_part, 1),
    }
  }

  DataLookup { shift: 0, first_slot: u32(3 * size), slot_mask: 0, skipped: 0 }
}

pub simd fn NestedTlb.run(edit self, walks: Walks, edit rows: [Half]) {
  simd512.enable()
  if @bank.is_wide() { @run_all(walks, true, edit rows) } else { @run_all(walks, false, edit rows) }
}

inline fn NestedTlb.run_all(edit self, walks: Walks, is_wide: Bool, edit rows: [Half]) {
  require rows.size == walks.size

  (routes, found_classes, pages) = (walks.routes(), walks.classes(), walks.pages())
  enabled = @enabled
  for n in 0..rows.size {
    var row = rows[n], skipped = [Marks(0); half_width]
    route = Int(routes[n])
    @look_for_table(route, 4, is_wide, row, edit skipped)
    @look_for_table(route, 3, is_wide, row, edit skipped)
    @look_for_table(route, 2, is_wide, row, edit skipped)
    @look_for_table(route, 1, is_wide, row, edit skipped)

    lookup = @for_data[Int(found_classes[n] % ending_count)]
    tag = pages[n] >> Int(lookup.shift & 63)
    slot = Int(lookup.first_slot) + Int(u32.wrap(tag) & lookup.slot_mask)
    high: u32? = if is_wide { u32(tag >> 32) } else { none }
    @look(slot, u32.wrap(tag), high, data_part, lookup.skipped, row, edit skipped)
    for k in 0..half_width { row[k] &= ~(skipped[k] & enabled[k]) }
    rows[n] = row
  }
}

inline fn NestedTlb.look_for_table(
  edit self,
  route: Int,
  level: Level,
  is_wide: Bool,
  row: Half,
  edit skipped: Half,
) {
  TableLookup { slot, tag } = @for_tables[route][level - 1]
  high: u32? = if is_wide { @high_tags[route][level - 1] } else { none }
  @look(Int(slot), tag, high, level, marks.down_to(level, 1), row, edit skipped)
}

// A lane that has no nested TLB asks too, but its hits are ignored. One that doesn't make this walk
// has no reads to lose.
inline fn NestedTlb.look(
  edit self,
  slot: Int,
  tag: u32,
  high_tag: u32?,
  part: Part,
  if_hit: Marks,
  row: Half,
  edit skipped: Half,
) {
  wanted = marks.read(part, top_level)
  had = @bank.exchange_wide(slot, tag, high_tag, k => row[k] & wanted != 0)
  for k in 0..half_width {
    skipped[k] |= if had[k] == tag { if_hit } else { 0 }
  }
}

// Tables that follow one another in a route, and share the host's level-1 table. Only the first
// that a lane looks for can miss, so one lookup stands for them all, and a miss is counted for the
// last.
data Run { slot: u32 = 0, tag: u32, wanted: Marks = 0, missed: Marks = 0 }

pub type GivenWalkCache {
  cache: HostWalkCache<half_width>,
  enabled: Half,
  runs: List<[Run; 4]>,  // by route, filled up with runs that no lane wants
  most_runs: Int,
  table_pages: List<[u64; 4]>,
}

pub fn GivenWalkCache.new(slots: SlotCount, machine: Machine, all_lanes: [Lane]) -> GivenWalkCache {
  runs = machine.routes.map(route => runs_of(machine, route))
  GivenWalkCache {
    cache: HostWalkCache(slots),
    enabled: given_lanes_with(all_lanes, lane => lane.shortcuts.host_walk > 0),
    runs: runs.map(of_route => filled_up(of_route, max(slots, 1))),
    most_runs: runs.map(of_route => of_route.size).max() else 0,
    table_pages: machine.routes.map(route => table_pages_of(machine, route)),
  }
}

fn table_pages_of(machine: Machine, route: Route) -> [u64; 4] {
  var pages = [u64(0); 4]
  for at, edit page in pages { page = machine.home(route, :given, at + 1)?.page else 0 }
  pages
}

// The fillers go to other slots than the real runs, so as not to wait for them.
fn filled_up(runs: [Run], slots: Int) -> [Run; 4] {
  last_tag = runs.last()?.tag else 0
  var all = [Run { tag: 0 }; 4]
  for at, edit run in all {
    run = runs.get(at) else Run { tag: last_tag + 4 + u32(at) }
    run.slot = run.tag % u32(slots)
  }

  all
}

fn runs_of(machine: Machine, route: Route) -> List<Run> {
  var runs = List<Run>()
  for level in reverse 1..top_level + 1 {
    home = machine.home(route, :given, level) else continue
    if home.landing.given > 1 { continue }
    tag = u32(prefix_of(home.page, 2))
    if runs.last()?.tag != tag { runs.push(Run { tag }) }
    edit run = runs[runs.size - 1]
    run.wanted |= marks.read(level, 1)
    run.missed = marks.down_to(level, 2)
  }

  runs
}

pub fn GivenWalkCache.run(
  edit self,
  machine: Machine,
  all_lanes: [Lane],
  walks: Walks,
  edit rows: [Half],
) {
  is_settled = @is_settled(machine, all_lanes, walks)
  @run_level2(walks, if is_settled { @enabled } else { [0; half_width] }, edit rows)
  if not is_settled { @run_upper_levels(walks, edit rows) }
}

fn GivenWalkCache.is_settled(self, machine: Machine, all_lanes: [Lane], walks: Walks) -> Bool {
  host_cache.every_gigabyte(machine, all_lanes[0], walks.gigabytes, (gigabyte, landing) => {
    for k in 0..half_width {
      if @enabled[k] != 0 and not @cache.is_settled(k, gigabyte, landing.given) { return false }
    }

    true
  })
}

simd fn GivenWalkCache.run_level2(edit self, walks: Walks, settled: Half, edit rows: [Half]) {
  require rows.size == walks.size

  simd512.enable()
  (routes, pages) = (walks.routes(), walks.pages())
  var asking = [Marks(0); half_width], taking_part = [Marks(0); half_width]
  for k in 0..half_width {
    (asking[k], taking_part[k]) = (@enabled[k] & marks.host_reads(1), settled[k])
  }

  edit bank = @cache.level2
  for n in 0..rows.size {
    var row = rows[n], missed = [Marks(0); half_width]
    route = Int(routes[n])
    if @most_runs > 0 { look_for_run(edit bank, @runs[route][0], row, edit missed) }
    if @most_runs > 1 { look_for_run(edit bank, @runs[route][1], row, edit missed) }
    if @runs[route][2].wanted != 0 {
      look_for_run(edit bank, @runs[route][2], row, edit missed)
      look_for_run(edit bank, @runs[route][3], row, edit missed)
    }

    tag = prefix_of(pages[n], 2)
    of_data = Run {
      slot: u32.wrap(bank.slot(tag)),
      tag: u32.wrap(tag),
      wanted: marks.read(data_part, 1),
      missed: marks.down_to(data_part, 2),
    }

    look_for_run(edit bank, of_data, row, edit missed)

    // Each walk that ends at level 1 loses its other three reads, and a miss gives them back.
    for k in 0..half_width {
      asked = row[k] & asking[k]
      left = (row[k] & ~((asked <<% 4) -% (asked <<% 1))) | (missed[k] & @enabled[k])
      row[k] = after_settled_hits(left, taking_part[k])
    }

    rows[n] = row
  }
}

inline fn look_for_run(edit bank: Bank<half_width>, run: Run, row: Half, edit missed: Half) {
  had = bank.exchange(Int(run.slot), run.tag, k => row[k] & run.wanted != 0)
  for k in 0..half_width {
    missed[k] |= if (row[k] & run.wanted != 0) & (had[k] != run.tag) { run.missed } else { 0 }
  }
}

simd fn GivenWalkCache.run_upper_levels(edit self, walks: Walks, edit rows: [Half]) {
  require rows.size == walks.size

  simd512.enable()
  (routes, pages) = (walks.routes(), walks.pages())
  enabled = @enabled
  for n in 0..rows.size {
    var row = rows[n]
    for part in reverse 0..top_level + 1 {
      page = if part == data_part { pages[n] } else { @table_pages[Int(routes[n])][part - 1] }
      @cache.look(page, part, 3, enabled, edit row)
      @cache.look(page, part, 4, enabled, edit row)
    }

    rows[n] = row
  }
}

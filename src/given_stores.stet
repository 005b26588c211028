// The nested TLB and the host's walk cache, for the lanes that have the pages as given.
//
// Some of those lanes look up all four of the guest's tables for every access. So each route has
// its slots and tags worked out ahead of time, and there's no branch on what an access needs.
import arrays
import cpu/simd512
import ./bank { Bank, no_tag }
import ./classes { ending_count }
import ./host_cache { HostWalkCache, after_settled_hits, prefix_of }
import ./lanes { Half, Lane, first_resized, half_width }
import ./machine { Home, Machine, Route }
import ./marks { Marks, Part, data_part }
import ./paging { Level, top_level }
import ./store { SlotCount }
import ./tree { Landing }
import ./walks { Walks }

fn given_lanes_with(all_lanes: [Lane], is_chosen: fn(Lane) -> Bool) -> Half {
  row = lanes.those_with(all_lanes[..first_resized], is_chosen)
  arrays.filled_by<half_width, Marks>(k => row[k])
}

// For each of a route's tables, from level 1 up.
data TableLookups { slots: [u32; 4], tags: [u32; 4] }

// How to find the slot for the data, by an access's ending.
data DataLookup { shift: u32, first_slot: u32, slot_mask: u32, kept: Marks }

// One bank has the slots for all three page sizes, and then a spare one for each part of a walk. A
// lookup that can't change anything goes to its part's spare, so that it doesn't wait for another.
pub type NestedTlb {
  bank: Bank<half_width>,
  enabled: Half,
  for_tables: List<TableLookups>,
  high_tags: List<[u32; 4]>,  // for the same tables
  for_data: [DataLookup; ending_count],
}

pub fn NestedTlb.new(slots: SlotCount, machine: Machine, all_lanes: [Lane]) -> NestedTlb {
  size = max(slots, 1)
  lookups = machine.routes.map(route => table_lookups(machine, route, size))
  NestedTlb {
    bank: Bank(3 * size + 5, machine.has_wide_pages()),
    enabled: given_lanes_with(all_lanes, lane => lane.shortcuts.nested_tlb > 0),
    for_tables: lookups.map(pair => pair.0),
    high_tags: lookups.map(pair => pair.1),
    for_data: arrays.filled_by<ending_count, DataLookup>(ending => data_lookup(u32(ending), size)),
  }
}

// A table in the same host page as the next one down is counted as a hit, which its spare slot
// always gives. Any lane that looks for it goes on to look for that one, and the cost is the same.
fn table_lookups(machine: Machine, route: Route, size: Int) -> (TableLookups, [u32; 4]) {
  var lookups = TableLookups { tags: [no_tag; 4], slots: [0; 4] }, high_tags = [no_tag; 4]
  var below: (Int, u64)? = none
  for level in 1..=top_level {
    lookups.slots[level - 1] = u32(3 * size + level)
    home = machine.home(route, :given, level) else continue
    host_level = home.landing.given
    tag = prefix_of(home.page, host_level)
    if below == (host_level, tag) { continue }
    below = (host_level, tag)
    lookups.tags[level - 1] = u32.wrap(tag)
    high_tags[level - 1] = u32(tag >> 32)
    lookups.slots[level - 1] = u32((host_level - 1) * size + Int(tag % u64(size)))
  }

  (lookups, high_tags)
}

fn data_lookup(ending: u32, size: Int) -> DataLookup {
  landing = classes.host_landing(ending)
  if landing is some(Landing { given, largest }) and largest > 0 and given < top_level {
    return DataLookup {
      shift: u32(9 * (given - 1)),
      first_slot: u32((given - 1) * size),
      slot_mask: u32(size - 1),
      kept: ~marks.down_to(data_part, 1),
    }
  }

  DataLookup { shift: 0, first_slot: u32(3 * size), slot_mask: 0, kept: Marks.max_value() }
}

pub simd fn NestedTlb.run(edit self, walks: Walks, edit rows: [Half]) {
  simd512.enable()
  if @bank.is_wide() { @run_all(walks, true, edit rows) } else { @run_all(walks, false, edit rows) }
}

inline fn NestedTlb.run_all(edit self, walks: Walks, is_wide: Bool, edit rows: [Half]) {
  require rows.size == walks.size

  (routes, found_classes, pages) = (walks.routes(), walks.classes(), walks.pages())
  for n in 0..rows.size {
    var row = rows[n], asking = [Marks(0); half_width]
    for k in 0..half_width { asking[k] = row[k] & @enabled[k] }
    route = Int(routes[n])
    if n + 12 < routes.size { @for_tables.prefetch(Int(routes[n + 12])) }
    @look_for_table(route, 4, is_wide, asking, edit row)
    @look_for_table(route, 3, is_wide, asking, edit row)
    @look_for_table(route, 2, is_wide, asking, edit row)
    @look_for_table(route, 1, is_wide, asking, edit row)

    lookup = @for_data[Int(found_classes[n] % ending_count)]
    tag = pages[n] >> Int(lookup.shift & 63)
    slot = Int(lookup.first_slot) + Int(u32.wrap(tag) & lookup.slot_mask)
    high: u32? = if is_wide { u32(tag >> 32) } else { none }
    @look(slot, u32.wrap(tag), high, data_part, lookup.kept, asking, edit row)
    rows[n] = row
  }
}

inline fn NestedTlb.look_for_table(
  edit self,
  route: Int,
  level: Level,
  is_wide: Bool,
  asking: Half,
  edit row: Half,
) {
  slot = Int(@for_tables[route].slots[level - 1])
  tag = @for_tables[route].tags[level - 1]
  high: u32? = if is_wide { @high_tags[route][level - 1] } else { none }
  @look(slot, tag, high, level, ~marks.down_to(level, 1), asking, edit row)
}

inline fn NestedTlb.look(
  edit self,
  slot: Int,
  tag: u32,
  high_tag: u32?,
  part: Part,
  kept: Marks,
  asking: Half,
  edit row: Half,
) {
  wanted = marks.read(part, top_level)
  var had = @bank.exchange(slot, tag, k => asking[k] & wanted != 0)
  if high_tag is some(high) {
    @bank.exchange_high(slot, high, k => asking[k] & wanted != 0, edit had)
  }

  // A lane that doesn't make this walk has nothing to lose, so it needn't be left out.
  for k in 0..half_width {
    row[k] = if had[k] == tag { row[k] & (kept | ~@enabled[k]) } else { row[k] }
  }
}

// Tables that follow one another in a route, and share the host's level-1 table. Only the first
// that a lane looks for can miss, so one lookup stands for them all, and a miss is counted for the
// last.
data Run { tag: u32, wanted: Marks = 0, kept: Marks = Marks.max_value(), missed: Marks = 0 }

pub type GivenWalkCache {
  cache: HostWalkCache<half_width>,
  enabled: Half,
  runs: List<[Run; 4]>,  // by route, filled up with runs that no lane wants
  most_runs: Int,
  table_pages: List<[u64; 4]>,
}

pub fn GivenWalkCache.new(slots: SlotCount, machine: Machine, all_lanes: [Lane]) -> GivenWalkCache {
  homes = machine.routes.map(
    route => arrays.filled_by<4, Home?>(at => machine.home(route, :given, at + 1))
  )
  runs = homes.map(runs_of)
  GivenWalkCache {
    cache: HostWalkCache(slots),
    enabled: given_lanes_with(all_lanes, lane => lane.shortcuts.host_walk > 0),
    runs: runs.map(filled_up),
    most_runs: runs.map(of_route => of_route.size).max() else 0,
    table_pages: homes.map(of_route => arrays.map(of_route, home => home?.page else 0)),
  }
}

// The fillers go to other slots than the real runs, so as not to wait for them.
fn filled_up(runs: [Run]) -> [Run; 4] {
  last_tag = runs.last()?.tag else 0
  arrays.filled_by<4, Run>(at => runs.get(at) else Run { tag: last_tag + 4 + u32(at) })
}

fn runs_of(homes: [Home?; 4]) -> List<Run> {
  var runs = List<Run>()
  for level in reverse 1..top_level + 1 {
    home = homes[level - 1] else continue
    if home.landing.given > 1 { continue }
    tag = u32(prefix_of(home.page, 2))
    if runs.last()?.tag != tag { runs.push(Run { tag }) }
    edit run = runs[runs.size - 1]
    run.wanted |= marks.read(level, 1)
    run.missed = marks.down_to(level, 2)
    run.kept &= ~run.missed
  }

  runs
}

pub fn GivenWalkCache.run(
  edit self,
  machine: Machine,
  all_lanes: [Lane],
  walks: Walks,
  edit rows: [Half],
) {
  is_settled = @is_settled(machine, all_lanes, walks)
  @run_level2(walks, if is_settled { @enabled } else { [0; half_width] }, edit rows)
  if not is_settled { @run_upper_levels(walks, edit rows) }
}

fn GivenWalkCache.is_settled(self, machine: Machine, all_lanes: [Lane], walks: Walks) -> Bool {
  host_cache.every_gigabyte(machine, all_lanes[0], walks.gigabytes, (gigabyte, landing) => {
    for k in 0..half_width {
      if @enabled[k] != 0 and not @cache.is_settled(k, gigabyte, landing.given) { return false }
    }

    true
  })
}

simd fn GivenWalkCache.run_level2(edit self, walks: Walks, settled: Half, edit rows: [Half]) {
  require rows.size == walks.size

  simd512.enable()
  (routes, pages) = (walks.routes(), walks.pages())
  enabled = @enabled
  for n in 0..rows.size {
    var row = rows[n]
    var asking = [Marks(0); half_width]
    for k in 0..half_width { asking[k] = row[k] & enabled[k] }
    runs = @runs[Int(routes[n])]
    if n + 12 < routes.size { @runs.prefetch(Int(routes[n + 12])) }
    if @most_runs > 0 { look_for_run(edit @cache.level2, runs[0], asking, edit row) }
    if @most_runs > 1 { look_for_run(edit @cache.level2, runs[1], asking, edit row) }
    if @most_runs > 2 {
      look_for_run(edit @cache.level2, runs[2], asking, edit row)
      look_for_run(edit @cache.level2, runs[3], asking, edit row)
    }

    tag = u32.wrap(prefix_of(pages[n], 2))
    look_for_run(
      edit @cache.level2,
      Run {
        tag,
        wanted: marks.read(data_part, 1),
        kept: ~marks.down_to(data_part, 2),
        missed: marks.down_to(data_part, 2),
      },
      asking,
      edit row,
    )
    for k in 0..half_width { row[k] = after_settled_hits(row[k], settled[k]) }
    rows[n] = row
  }
}

inline fn look_for_run(edit bank: Bank<half_width>, run: Run, asking: Half, edit row: Half) {
  had = bank.exchange(bank.slot(u64(run.tag)), run.tag, k => asking[k] & run.wanted != 0)
  for k in 0..half_width {
    left = (row[k] & run.kept) | (if had[k] == run.tag { 0 } else { run.missed })
    row[k] = if asking[k] & run.wanted != 0 { left } else { row[k] }
  }
}

simd fn GivenWalkCache.run_upper_levels(edit self, walks: Walks, edit rows: [Half]) {
  require rows.size == walks.size

  simd512.enable()
  (routes, pages) = (walks.routes(), walks.pages())
  enabled = @enabled
  for n in 0..rows.size {
    var row = rows[n]
    for part in reverse 0..top_level + 1 {
      page = if part == data_part { pages[n] } else { @table_pages[Int(routes[n])][part - 1] }
      @cache.look(page, part, 3, enabled, edit row)
      @cache.look(page, part, 4, enabled, edit row)
    }

    rows[n] = row
  }
}

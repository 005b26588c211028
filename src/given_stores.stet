// The nested TLB and the host's walk cache, for the lanes that have the pages as given.
//
// Some of those lanes look up all four of the guest's tables for every access. So each route has
// its slots and tags worked out ahead of time, and there's no branch on what an access needs.
import arrays
import cpu/simd512
import ./bank { Bank, no_tag }
import ./classes { ending_count }
import ./host_cache { HostWalkCache, after_settled_hits, prefix_of }
import ./lanes { Lane, Row, first_resized }
import ./machine { Home, Machine, Route }
import ./marks { Marks, data_part }
import ./paging { Level, top_level }
import ./store { SlotCount }
import ./tree { Landing }
import ./walks { Walks }

// These lanes fit in half a row.
const width = 8

type Half = [Marks; width]

fn given_lanes_with(all_lanes: [Lane], is_chosen: fn(Lane) -> Bool) -> Half {
  row = lanes.those_with(all_lanes[..first_resized], is_chosen)
  arrays.filled_by<width, Marks>(k => row[k])
}

inline fn half_of(row: Row) -> Half {
  var half = [Marks(0); width]
  for k in 0..width { half[k] = row[k] }
  half
}

inline fn put_half(half: Half, edit row: Row) {
  for k in 0..width { row[k] = half[k] }
}

// For each of a route's tables, from level 1 up.
data TableLookups { tags: [u64; 4], slots: [u32; 4] }

// How to find the slot for the data, by an access's ending.
data DataLookup { shift: u32, first_slot: u32, slot_mask: u32, skipped: Marks }

// One bank has the slots for all three page sizes, and then a spare one for each part of a walk. A
// lookup that can't change anything goes to its part's spare, so that it doesn't wait for another.
pub type NestedTlb {
  bank: Bank<width>,
  enabled: Half,
  for_tables: List<TableLookups>,
  for_data: [DataLookup; ending_count],
}

pub fn NestedTlb.new(slots: SlotCount, machine: Machine, all_lanes: [Lane]) -> NestedTlb {
  size = max(slots, 1)
  NestedTlb {
    bank: Bank(3 * size + 5, machine.has_wide_pages()),
    enabled: given_lanes_with(all_lanes, lane => lane.shortcuts.nested_tlb > 0),
    for_tables: machine.routes.map(route => table_lookups(machine, route, size)),
    for_data: arrays.filled_by<ending_count, DataLookup>(ending => data_lookup(u32(ending), size)),
  }
}

// A table in the same host page as the next one down is counted as a hit, which its spare slot
// always gives. Any lane that looks for it goes on to look for that one, and the cost is the same.
fn table_lookups(machine: Machine, route: Route, size: Int) -> TableLookups {
  var lookups = TableLookups { tags: [no_tag; 4], slots: [0; 4] }, below: (Int, u64)? = none
  for level in 1..=top_level {
    lookups.slots[level - 1] = u32(3 * size + level)
    home = machine.home(route, :given, level) else continue
    host_level = home.landing.given
    tag = prefix_of(home.page, host_level)
    if below == (host_level, tag) { continue }
    below = (host_level, tag)
    lookups.tags[level - 1] = tag
    lookups.slots[level - 1] = u32((host_level - 1) * size + Int(tag % u64(size)))
  }

  lookups
}

fn data_lookup(ending: u32, size: Int) -> DataLookup {
  landing = classes.host_landing(ending)
  if landing is some(Landing { given, largest }) and largest > 0 and given < top_level {
    return DataLookup {
      shift: u32(9 * (given - 1)),
      first_slot: u32((given - 1) * size),
      slot_mask: u32(size - 1),
      skipped: marks.down_to(data_part, 1),
    }
  }

  DataLookup { shift: 0, first_slot: u32(3 * size), slot_mask: 0, skipped: 0 }
}

pub simd fn NestedTlb.run(edit self, walks: Walks, edit rows: [Row]) {
  require rows.size == walks.size

  simd512.enable()
  (routes, found_classes, pages) = (walks.routes(), walks.classes(), walks.pages())
  enabled = @enabled
  for n in 0..rows.size {
    var row = half_of(rows[n])
    tables = @for_tables[Int(routes[n])]
    look_for_table(edit @bank, tables, 4, enabled, edit row)
    look_for_table(edit @bank, tables, 3, enabled, edit row)
    look_for_table(edit @bank, tables, 2, enabled, edit row)
    look_for_table(edit @bank, tables, 1, enabled, edit row)

    lookup = @for_data[Int(found_classes[n] % ending_count)]
    tag = pages[n] >> Int(lookup.shift & 63)
    slot = Int(lookup.first_slot) + Int(u32.wrap(tag) & lookup.slot_mask)
    wanted = marks.read(data_part, top_level)
    @bank.look_wide(
      slot,
      tag,
      (k, found) => found & (enabled[k] & wanted) != 0,
      lookup.skipped,
      edit row,
    )
    put_half(row, edit rows[n])
  }
}

inline fn look_for_table(
  edit bank: Bank<width>,
  tables: TableLookups,
  level: Level,
  enabled: Half,
  edit row: Half,
) {
  wanted = marks.read(level, top_level)
  bank.look_wide(
    Int(tables.slots[level - 1]),
    tables.tags[level - 1],
    (k, found) => found & (enabled[k] & wanted) != 0,
    marks.down_to(level, 1),
    edit row,
  )
}

// Tables that follow one another in a route, and share the host's level-1 table. Only the first
// that a lane looks for can miss, so one lookup stands for them all, and a miss is counted for the
// last.
data Run { tag: u32 = 0, wanted: Marks = 0, skipped: Marks = 0, missed: Marks = 0 }

pub type GivenWalkCache {
  cache: HostWalkCache<width>,
  enabled: Half,
  runs: List<Run>,  // the same number for each route, with empty ones to fill up
  runs_per_route: Int,
  table_pages: List<[u64; 4]>,
}

pub fn GivenWalkCache.new(slots: SlotCount, machine: Machine, all_lanes: [Lane]) -> GivenWalkCache {
  homes = machine.routes.map(
    route => arrays.filled_by<4, Home?>(at => machine.home(route, :given, at + 1))
  )
  runs = homes.map(runs_of)
  runs_per_route = runs.map(of_route => of_route.size).max() else 0
  GivenWalkCache {
    cache: HostWalkCache(slots),
    enabled: given_lanes_with(all_lanes, lane => lane.shortcuts.host_walk > 0),
    runs: runs.flat_map(
      of_route => List.filled_by(runs_per_route, at => of_route.get(at) else Run {})
    ),
    runs_per_route,
    table_pages: homes.map(of_route => arrays.map(of_route, home => home?.page else 0)),
  }
}

fn runs_of(homes: [Home?; 4]) -> List<Run> {
  var runs = List<Run>()
  for level in reverse 1..top_level + 1 {
    home = homes[level - 1] else continue
    if home.landing.given > 1 { continue }
    tag = u32(prefix_of(home.page, 2))
    if runs.last()?.tag != tag { runs.push(Run { tag }) }
    edit run = runs[runs.size - 1]
    run.wanted |= marks.read(level, 1)
    run.missed = marks.down_to(level, 2)
    run.skipped |= run.missed
  }

  runs
}

pub fn GivenWalkCache.run(
  edit self,
  machine: Machine,
  all_lanes: [Lane],
  walks: Walks,
  edit rows: [Row],
) {
  is_settled = @is_settled(machine, all_lanes, walks)
  @run_level2(walks, if is_settled { @enabled } else { [0; width] }, edit rows)
  if not is_settled { @run_upper_levels(walks, edit rows) }
}

fn GivenWalkCache.is_settled(self, machine: Machine, all_lanes: [Lane], walks: Walks) -> Bool {
  host_cache.every_gigabyte(machine, all_lanes[0], walks.gigabytes, (gigabyte, landing) => {
    for k in 0..width {
      if @enabled[k] != 0 and not @cache.is_settled(k, gigabyte, landing.given) { return false }
    }

    true
  })
}

simd fn GivenWalkCache.run_level2(edit self, walks: Walks, settled: Half, edit rows: [Row]) {
  require rows.size == walks.size

  simd512.enable()
  (routes, pages) = (walks.routes(), walks.pages())
  enabled = @enabled
  for n in 0..rows.size {
    var row = half_of(rows[n])
    for run in @runs.chunk(Int(routes[n]), @runs_per_route) {
      for k in 0..width {
        asks = row[k] & enabled[k] & run.wanted != 0
        row[k] = if asks { (row[k] & ~run.skipped) | run.missed } else { row[k] }
      }

      slot = @cache.level2.slot(u64(run.tag))
      @cache.level2.look(
        slot,
        run.tag,
        (k, found) => found & enabled[k] & run.wanted != 0,
        run.missed,
        edit row,
      )
    }

    @cache.look(pages[n], data_part, 2, enabled, edit row)
    for k in 0..width { row[k] = after_settled_hits(row[k], settled[k]) }
    put_half(row, edit rows[n])
  }
}

simd fn GivenWalkCache.run_upper_levels(edit self, walks: Walks, edit rows: [Row]) {
  require rows.size == walks.size

  simd512.enable()
  (routes, pages) = (walks.routes(), walks.pages())
  enabled = @enabled
  for n in 0..rows.size {
    var row = half_of(rows[n])
    for part in reverse 0..top_level + 1 {
      page = if part == data_part { pages[n] } else { @table_pages[Int(routes[n])][part - 1] }
      @cache.look(page, part, 3, enabled, edit row)
      @cache.look(page, part, 4, enabled, edit row)
    }

    put_half(row, edit rows[n])
  }
}

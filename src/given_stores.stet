// The nested TLB and the host's walk cache, for the lanes that have the pages as given.
//
// Some of those lanes look up all four of the guest's tables for every access. So each route has
// its slots and tags worked out ahead of time, and there's no branch on what an access needs.
part proofs/given_stores

import cpu/simd512
import ./bank { Bank, Key, is_size, no_tag }
import ./classes { ending_count }
import ./host_cache { HostWalkCache, after_settled_hits, prefix_of }
import ./lanes { Half, Lane, first_resized, half_width }
import ./machine { Machine, Route }
import ./marks { Marks, Part, data_part, is_within }
import ./paging { Level, top_level }
import ./store { SlotCount }
import ./walks { Walks }

fn given_lanes_with(all_lanes: [Lane], is_chosen: fn(Lane) -> Bool) -> Half {
  row = lanes.those_with(all_lanes[..first_resized], is_chosen)
  var half = [Marks(0); half_width]
  half.copy_from(row[..half_width])
  half
}

// A route has one for each of its tables, from level 1 up.
data TableLookup { slot: u32, tag: u32 = no_tag }

// How to find the slot for the data, by an access's ending.
data DataLookup { shift: u32, first_slot: u32, slot_mask: u32, skipped: Marks }

// One bank has the slots for all three page sizes, and then a spare one for each part of a walk. A
// lookup that can't change anything goes to its part's spare, so that it doesn't wait for another.
pub type NestedTlb {
  bank: Bank<half_width>,
  enabled: Half,
  for_tables: List<[TableLookup; 4]>,
  high_tags: List<[u32; 4]>,  // for the same tables
  for_data: [DataLookup; ending_count],
}
  claim is_size(slots_in(@bank)) and @bank.size() == 3 * slots_in(@bank) + 5
  claim every ending, lookup in @for_data { is_data_lookup(lookup, u32(ending), slots_in(@bank)) }

// No row has a read that it didn't have before.
pub spec fn are_within(rows: [Half], before: [Half]) -> Bool {
  rows.size == before.size and every n, row in rows {
    every k in 0..half_width { is_within(row[k], before[n][k]) }
  }
}

pub fn NestedTlb.new(slots: SlotCount, machine: Machine, all_lanes: [Lane]) -> NestedTlb {
  claim result.bank.is_empty() and result.bank.is_wide() == machine.has_wide_pages()
  claim result.for_tables.size == result.high_tags.size == machine.routes.size
  claim every n, route in machine.routes {
    are_table_lookups(
      result.for_tables[n],
      result.high_tags[n],
      machine,
      route,
      slots_in(result.bank),
    )
  }

  size = max(slots, 1)
  lookups = machine.routes.map(route => table_lookups(machine, route, size))
  var for_data = [data_lookup(0, size); ending_count]
  for ending in 1..ending_count { for_data[ending] = data_lookup(u32(ending), size) }
  NestedTlb {
    bank: Bank(3 * size + 5, machine.has_wide_pages()),
    enabled: given_lanes_with(all_lanes, lane => lane.shortcuts.nested_tlb > 0),
    for_tables: lookups.map(pair => pair.0),
    high_tags: lookups.map(pair => pair.1),
    for_data,
  }
}

// A table in the same host page as the next one down is counted as a hit, which its spare slot
// always gives. Any lane that looks for it goes on to look for that one, and the cost is the same.
fn table_lookups(machine: Machine, route: Route, size: Int) -> ([TableLookup; 4], [u32; 4]) {
  proved require is_size(size)
  claim are_table_lookups(result.0, result.1, machine, route, size)

  var lookups = [TableLookup { slot: 0 }; 4], high_tags = [no_tag; 4]
  var below: (Int, u64)? = none
  for level in 1..top_level + 1 {
    invariant below is none or any done in 1..level { host_page_of(machine, route, done) == below }

    lookups[level - 1].slot = u32(3 * size + level)
    home = machine.home(route, :given, level) else continue
    host_level = home.landing.given
    tag = prefix_of(home.page, host_level)
    if below == (host_level, tag) { continue }
    below = (host_level, tag)
    lookups[level - 1].tag = u32.wrap(tag)
    high_tags[level - 1] = u32(tag >> 32)
    lookups[level - 1].slot = u32((host_level - 1) * size + Int(u32.wrap(tag) & u32(size - 1)))
  }

  (lookups, high_tags)
}

fn data_lookup(ending: u32, size: Int) -> DataLookup {
  claim is_data_lookup(result, ending, size)

  landing = classes.host_landing(ending)
  if landing is some(found) and found.is_mapped() {
    given = found.given
    return DataLookup {
      shift: u32(9 * (given - 1)),
      first_slot: u32((given - 1) * size),
      slot_mask: u32(size - 1),
      skipped: marks.down_to(data_part, 1),
    }
  }

  DataLookup { shift: 0, first_slot: u32(3 * size), slot_mask: 0, skipped: 0 }
}

pub simd fn NestedTlb.run(edit self, walks: Walks, edit rows: [Half]) {
  claim are_within(rows, old rows)

  simd512.enable()
  if @bank.is_wide() { @run_all(walks, true, edit rows) } else { @run_all(walks, false, edit rows) }
}

inline fn NestedTlb.run_all(edit self, walks: Walks, is_wide: Bool, edit rows: [Half]) {
  require rows.size == walks.size
  proved require is_wide == @bank.is_wide()
  claim are_within(rows, old rows)

  (routes, found_classes, pages) = (walks.routes(), walks.classes(), walks.pages())
  enabled = @enabled
  for n in 0..rows.size {
    var row = rows[n], skipped = [Marks(0); half_width]
    route = Int(routes[n])
    @look_for_table(route, 4, is_wide, row, edit skipped)
    @look_for_table(route, 3, is_wide, row, edit skipped)
    @look_for_table(route, 2, is_wide, row, edit skipped)
    @look_for_table(route, 1, is_wide, row, edit skipped)
    @look_for_data(found_classes[n] % ending_count, pages[n], is_wide, row, edit skipped)
    for k in 0..half_width { row[k] &= ~(skipped[k] & enabled[k]) }
    rows[n] = row
  }
}

inline fn NestedTlb.look_for_table(
  edit self,
  route: Int,
  level: Level,
  is_wide: Bool,
  row: Half,
  edit skipped: Half,
) {
  proved require is_wide == @bank.is_wide()
  claim 0 <= route < @for_tables.size and (not is_wide or route < @high_tags.size)
  claim has_looked(old self, self, @table_key(route, level), old skipped, skipped)

  TableLookup { slot, tag } = @for_tables[route][level - 1]
  high: u32? = if is_wide { @high_tags[route][level - 1] } else { none }
  @look(Int(slot), tag, high, level, marks.down_to(level, 1), row, edit skipped)
}

inline fn NestedTlb.look_for_data(
  edit self,
  ending: u32,
  page: u64,
  is_wide: Bool,
  row: Half,
  edit skipped: Half,
) {
  require ending < ending_count
  proved require is_wide == @bank.is_wide()
  claim if classes.host_landing(ending) is some(landing) and landing.is_mapped() {
    key = page_key(slots_in(@bank), is_wide, landing.given, prefix_of(page, landing.given))
    has_looked(old self, self, key, old skipped, skipped)
  } else {
    spare = Key { slot: 3 * slots_in(@bank), tag: u32.wrap(page), high: high_of(is_wide, page) }
    @bank.only_gained(old @bank, spare) and skipped == old skipped
  }

  lookup = @for_data[Int(ending)]
  tag = page >> Int(lookup.shift & 63)
  slot = Int(lookup.first_slot) + Int(u32.wrap(tag) & lookup.slot_mask)
  high: u32? = if is_wide { u32(tag >> 32) } else { none }
  @look(slot, u32.wrap(tag), high, data_part, lookup.skipped, row, edit skipped)
}

// A lane that has no nested TLB asks too, but its hits are ignored. One that doesn't make this walk
// has no reads to lose.
inline fn NestedTlb.look(
  edit self,
  slot: Int,
  tag: u32,
  high_tag: u32?,
  part: Part,
  if_hit: Marks,
  row: Half,
  edit skipped: Half,
) {
  claim has_looked(old self, self, Key { slot, tag, high: high_tag }, old skipped, skipped)
  claim if if_hit == 0 { skipped == old skipped }

  wanted = marks.read(part, top_level)
  had = @bank.exchange_wide(slot, tag, high_tag, k => row[k] & wanted != 0)
  for k in 0..half_width {
    skipped[k] |= if had[k] == tag { if_hit } else { 0 }
  }
}

// Tables that follow one another in a route, and share the host's level-1 table. Only the first
// that a lane looks for can miss, so one lookup stands for them all, and a miss is counted for the
// last.
data Run { slot: u32 = 0, tag: u32, wanted: Marks = 0, missed: Marks = 0 }

pub type GivenWalkCache {
  cache: HostWalkCache<half_width>,
  enabled: Half,
  runs: List<[Run; 4]>,  // by route, filled up with runs that no lane wants
  most_runs: Int,
  table_pages: List<[u64; 4]>,
}

// Each run is of its own route's tables, and has the slot that the data would have in their place.
pub spec fn GivenWalkCache.is_for(self, machine: Machine) -> Bool {
  @runs.size == machine.routes.size and every n, route in machine.routes {
    every run in @runs[n] {
      is_run_of(run, machine, route) and run.slot == run.tag & u32.wrap(@cache.level2.size() - 1)
    }
  }
}

// A miss is counted for the last table of its run, so a row may gain these reads in exchange for
// another table's. They're all in its full walk, as `gives_back_within` shows.
pub spec fn GivenWalkCache.may_give_back(self, route: u32, found: Marks) -> Marks {
  runs = @runs.get(Int(route)) else return 0
  if_all_miss(runs, found)
}

pub spec fn GivenWalkCache.has_left(self, routes: [u32], before: [Half], rows: [Half]) -> Bool {
  rows.size == before.size == routes.size and every n, row in rows {
    every k in 0..half_width {
      is_within(row[k], before[n][k] | @may_give_back(routes[n], before[n][k]))
    }
  }
}

pub fn GivenWalkCache.new(slots: SlotCount, machine: Machine, all_lanes: [Lane]) -> GivenWalkCache {
  claim result.is_for(machine)

  runs = machine.routes.map(route => runs_of(machine, route))
  GivenWalkCache {
    cache: HostWalkCache(slots),
    enabled: given_lanes_with(all_lanes, lane => lane.shortcuts.host_walk > 0),
    runs: runs.map(of_route => filled_up(of_route, max(slots, 1))),
    most_runs: runs.map(of_route => of_route.size).max() else 0,
    table_pages: machine.routes.map(route => table_pages_of(machine, route)),
  }
}

fn table_pages_of(machine: Machine, route: Route) -> [u64; 4] {
  var pages = [u64(0); 4]
  for at, edit page in pages { page = machine.home(route, :given, at + 1)?.page else 0 }
  pages
}

// The fillers go to other slots than the real runs, so as not to wait for them.
fn filled_up(runs: [Run], slots: Int) -> [Run; 4] {
  claim every at, run in result {
    run.slot == run.tag & u32.wrap(slots - 1)
      and if at < runs.size {
        run == Run { ..runs[at], slot: run.slot }
      } else {
        run.wanted == 0 and run.missed == 0
      }
  }

  last_tag = runs.last()?.tag else 0
  var all = [Run { tag: 0 }; 4]
  for at, edit run in all {
    run = runs.get(at) else Run { tag: last_tag + 4 + u32(at) }
    run.slot = run.tag & u32(slots - 1)
  }

  all
}

fn runs_of(machine: Machine, route: Route) -> List<Run> {
  claim every run in result { is_run_of(run, machine, route) }

  var runs = List<Run>()
  for level in reverse 1..top_level + 1 {
    home = machine.home(route, :given, level) else continue
    if home.landing.given > 1 { continue }
    tag = u32(prefix_of(home.page, 2))
    if runs.last()?.tag != tag { runs.push(Run { tag }) }
    edit run = runs[runs.size - 1]
    run.wanted |= marks.read(level, 1)
    run.missed = marks.down_to(level, 2)
  }

  runs
}

pub fn GivenWalkCache.run(
  edit self,
  machine: Machine,
  all_lanes: [Lane],
  walks: Walks,
  edit rows: [Half],
) {
  claim @has_left(walks.routes(), old rows, rows)
  claim if (old self).is_for(machine) { @is_for(machine) }

  is_settled = @is_settled(machine, all_lanes, walks)
  @run_level2(walks, if is_settled { @enabled } else { [0; half_width] }, edit rows)
  if not is_settled { @run_upper_levels(walks, edit rows) }
}

fn GivenWalkCache.is_settled(self, machine: Machine, all_lanes: [Lane], walks: Walks) -> Bool {
  host_cache.every_gigabyte(machine, all_lanes[0], walks.gigabytes, (gigabyte, landing) => {
    for k in 0..half_width {
      if @enabled[k] != 0 and not @cache.is_settled(k, gigabyte, landing.given) { return false }
    }

    true
  })
}

simd fn GivenWalkCache.run_level2(edit self, walks: Walks, settled: Half, edit rows: [Half]) {
  require rows.size == walks.size
  claim @has_left(walks.routes(), old rows, rows)
  claim @runs == old @runs and @cache.level2.size() == old @cache.level2.size()

  simd512.enable()
  (routes, pages) = (walks.routes(), walks.pages())
  var asking = [Marks(0); half_width], taking_part = [Marks(0); half_width]
  for k in 0..half_width {
    (asking[k], taking_part[k]) = (@enabled[k] & marks.host_reads(1), settled[k])
  }

  for n in 0..rows.size {
    var row = rows[n]
    missed = look_for_runs(edit @cache.level2, @runs[Int(routes[n])], @most_runs, pages[n], row)
    for k in 0..half_width {
      row[k] = after_level2(row[k], asking[k], missed[k] & @enabled[k], taking_part[k])
    }

    prove every k in 0..half_width {
      is_within(row[k], rows[n][k] | @may_give_back(routes[n], rows[n][k]))
    } by {
      given_back_is_within(
        row[k],
        rows[n][k],
        missed[k],
        @enabled[k],
        @may_give_back(routes[n], rows[n][k]),
      )
    }

    rows[n] = row
  }
}

// Each walk that ends at level 1 loses its other three reads, and a miss gives them back.
inline fn after_level2(found: Marks, asking: Marks, missed: Marks, taking_part: Marks) -> Marks {
  claim is_within(result, found | missed) by bits

  asked = found & asking
  after_settled_hits((found & ~((asked <<% 4) -% (asked <<% 1))) | missed, taking_part)
}

// Looks for a route's tables and then for the data, and returns the reads that misses give back.
inline fn look_for_runs(
  edit bank: Bank<half_width>,
  runs: [Run; 4],
  most_runs: Int,
  page: u64,
  row: Half,
) -> Half {
  claim bank.size() == (old bank).size()
  claim are_misses_of(result, runs, row)

  all: ProofOnly<[Run; 4]> = proof_only(runs)
  var missed = [Marks(0); half_width]
  if most_runs > 0 { look_for_run(edit bank, runs[0], row, edit missed, all) }
  if most_runs > 1 { look_for_run(edit bank, runs[1], row, edit missed, all) }
  if runs[2].wanted != 0 {
    look_for_run(edit bank, runs[2], row, edit missed, all)
    look_for_run(edit bank, runs[3], row, edit missed, all)
  }

  tag = prefix_of(page, 2)
  look_for_run(edit bank, data_run(u32.wrap(bank.slot(tag)), u32.wrap(tag)), row, edit missed, all)
  missed
}

inline fn data_run(slot: u32, tag: u32) -> Run {
  Run { slot, tag, wanted: marks.read(data_part, 1), missed: marks.down_to(data_part, 2) }
}

inline fn look_for_run(
  edit bank: Bank<half_width>,
  run: Run,
  row: Half,
  edit missed: Half,
  all: ProofOnly<[Run; 4]>,
) {
  spec key = Key { slot: run.slot, tag: run.tag }
  proved require are_misses_of(missed, all, row)
    and (all.has(run) or run == data_run(run.slot, run.tag))
  claim bank.only_gained(old bank, key) and are_misses_of(missed, all, row)
  claim every k in 0..half_width {
    missed[k] == (old missed)[k] | if (old bank).has(key, k) { 0 } else { if_missed(run, row[k]) }
  }

  had = bank.exchange(Int(run.slot), run.tag, k => row[k] & run.wanted != 0)
  for k in 0..half_width {
    missed[k] |= if (row[k] & run.wanted != 0) & (had[k] != run.tag) { run.missed } else { 0 }
  }

  prove every k in 0..half_width { is_within(missed[k], if_all_miss(all, row[k])) } by {
    all_misses_within(all, row[k], if_all_miss(all, row[k]))
    prove is_within(if_missed(run, row[k]), if_all_miss(all, row[k]))
    union_is_within((old missed)[k], if_missed(run, row[k]), if_all_miss(all, row[k]))
  }
}

simd fn GivenWalkCache.run_upper_levels(edit self, walks: Walks, edit rows: [Half]) {
  require rows.size == walks.size
  claim are_within(rows, old rows) and @runs == old @runs and @cache.level2 == old @cache.level2

  simd512.enable()
  (routes, pages) = (walks.routes(), walks.pages())
  enabled = @enabled
  for n in 0..rows.size {
    var row = rows[n]
    for part in reverse 0..top_level + 1 {
      invariant every k in 0..half_width { is_within(row[k], (old rows)[n][k]) }

      page = if part == data_part { pages[n] } else { @table_pages[Int(routes[n])][part - 1] }
      @cache.look(page, part, 3, enabled, edit row)
      @cache.look(page, part, 4, enabled, edit row)
    }

    rows[n] = row
  }
}

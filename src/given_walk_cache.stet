// The host's walk cache, for the lanes that have the pages as given.
//
// As in their nested TLB, each route has its slots and tags worked out ahead of time.
part proofs/given_walk_cache

import cpu/simd512
import ./bank { Bank, Key }
import ./classes
import ./host_cache { HostWalkCache, after_settled_hits, prefix_of }
import ./lanes { Half, Lane, are_within, given_lanes_with, half_width }
import ./machine { Machine, Route }
import ./marks { Marks, data_part, is_within }
import ./paging { Level, top_level }
import ./store { SlotCount }
import ./walks { Walks }

// Tables that follow one another in a route, and share the host's level-1 table. Only the first
// that a lane looks for can miss, so one lookup stands for them all, and a miss is counted for the
// last.
data Run { slot: u32 = 0, tag: u32, wanted: Marks = 0, missed: Marks = 0 }

pub type GivenWalkCache {
  cache: HostWalkCache<half_width>,
  enabled: Half,
  runs: List<[Run; 4]>,  // by route, filled up with runs that no lane wants
  most_runs: Int,
  table_pages: List<[u64; 4]>,
}

// Each run is of its own route's tables, and has the slot that the data would have in their place.
pub spec fn GivenWalkCache.is_for(self, machine: Machine) -> Bool {
  @runs.size == machine.routes.size and every n, route in machine.routes {
    every run in @runs[n] {
      is_run_of(run, machine, route) and run.slot == run.tag & u32.wrap(@cache.level2.size() - 1)
    }
  }
}

// A miss is counted for the last table of its run, so a row may gain these reads in exchange for
// another table's. They're all in its full walk, as `gives_back_within` shows.
pub spec fn GivenWalkCache.may_give_back(self, route: u32, found: Marks) -> Marks {
  runs = @runs.get(Int(route)) else return 0
  if_all_miss(runs, found)
}

pub spec fn GivenWalkCache.has_left(self, routes: [u32], before: [Half], rows: [Half]) -> Bool {
  rows.size == before.size == routes.size and every n, row in rows {
    every k in 0..half_width {
      is_within(row[k], before[n][k] | @may_give_back(routes[n], before[n][k]))
    }
  }
}

pub fn GivenWalkCache.new(slots: SlotCount, machine: Machine, all_lanes: [Lane]) -> GivenWalkCache {
  claim result.is_for(machine)

  runs = machine.routes.map(route => runs_of(machine, route))
  GivenWalkCache {
    cache: HostWalkCache(slots),
    enabled: given_lanes_with(all_lanes, lane => lane.shortcuts.host_walk > 0),
    runs: runs.map(of_route => filled_up(of_route, max(slots, 1))),
    most_runs: runs.map(of_route => of_route.size).max() else 0,
    table_pages: machine.routes.map(route => table_pages_of(machine, route)),
  }
}

fn table_pages_of(machine: Machine, route: Route) -> [u64; 4] {
  var pages = [u64(0); 4]
  for at, edit page in pages { page = machine.home(route, :given, at + 1)?.page else 0 }
  pages
}

// The fillers go to other slots than the real runs, so as not to wait for them.
fn filled_up(runs: [Run], slots: Int) -> [Run; 4] {
  claim every at, run in result {
    run.slot == run.tag & u32.wrap(slots - 1)
      and if at < runs.size {
        run == Run { ..runs[at], slot: run.slot }
      } else {
        run.wanted == 0 and run.missed == 0
      }
  }

  last_tag = runs.last()?.tag else 0
  var all = [Run { tag: 0 }; 4]
  for at, edit run in all {
    run = runs.get(at) else Run { tag: last_tag + 4 + u32(at) }
    run.slot = run.tag & u32(slots - 1)
  }

  all
}

fn runs_of(machine: Machine, route: Route) -> List<Run> {
  claim every run in result { is_run_of(run, machine, route) }

  var runs = List<Run>()
  for level in reverse 1..top_level + 1 {
    home = machine.home(route, :given, level) else continue
    if home.landing.given > 1 { continue }
    tag = u32(prefix_of(home.page, 2))
    if runs.last()?.tag != tag { runs.push(Run { tag }) }
    edit run = runs[runs.size - 1]
    run.wanted |= marks.read(level, 1)
    run.missed = marks.down_to(level, 2)
  }

  runs
}

pub fn GivenWalkCache.run(
  edit self,
  machine: Machine,
  all_lanes: [Lane],
  walks: Walks,
  edit rows: [Half],
) {
  claim @has_left(walks.routes(), old rows, rows)
  claim if (old self).is_for(machine) { @is_for(machine) }

  is_settled = @is_settled(machine, all_lanes, walks)
  @run_level2(walks, if is_settled { @enabled } else { [0; half_width] }, edit rows)
  if not is_settled { @run_upper_levels(walks, edit rows) }
}

fn GivenWalkCache.is_settled(self, machine: Machine, all_lanes: [Lane], walks: Walks) -> Bool {
  host_cache.every_gigabyte(machine, all_lanes[0], walks.gigabytes, (gigabyte, landing) => {
    for k in 0..half_width {
      if @enabled[k] != 0 and not @cache.is_settled(k, gigabyte, landing.given) { return false }
    }

    true
  })
}

simd fn GivenWalkCache.run_level2(edit self, walks: Walks, settled: Half, edit rows: [Half]) {
  require rows.size == walks.size
  claim @has_left(walks.routes(), old rows, rows)
  claim @runs == old @runs and @cache.level2.size() == old @cache.level2.size()

  simd512.enable()
  (routes, pages) = (walks.routes(), walks.pages())
  var asking = [Marks(0); half_width], taking_part = [Marks(0); half_width]
  for k in 0..half_width {
    (asking[k], taking_part[k]) = (@enabled[k] & marks.host_reads(1), settled[k])
  }

  for n in 0..rows.size {
    var row = rows[n]
    missed = look_for_runs(edit @cache.level2, @runs[Int(routes[n])], @most_runs, pages[n], row)
    for k in 0..half_width {
      row[k] = after_level2(row[k], asking[k], missed[k] & @enabled[k], taking_part[k])
    }

    prove every k in 0..half_width {
      is_within(row[k], rows[n][k] | @may_give_back(routes[n], rows[n][k]))
    } by {
      given_back_is_within(
        row[k],
        rows[n][k],
        missed[k],
        @enabled[k],
        @may_give_back(routes[n], rows[n][k]),
      )
    }

    rows[n] = row
  }
}

// Each walk that ends at level 1 loses its other three reads, and a miss gives them back.
inline fn after_level2(found: Marks, asking: Marks, missed: Marks, taking_part: Marks) -> Marks {
  claim is_within(result, found | missed) by bits

  asked = found & asking
  after_settled_hits((found & ~((asked <<% 4) -% (asked <<% 1))) | missed, taking_part)
}

// Looks for a route's tables and then for the data, and returns the reads that misses give back.
inline fn look_for_runs(
  edit bank: Bank<half_width>,
  runs: [Run; 4],
  most_runs: Int,
  page: u64,
  row: Half,
) -> Half {
  claim bank.size() == (old bank).size()
  claim are_misses_of(result, runs, row)

  all: ProofOnly<[Run; 4]> = proof_only(runs)
  var missed = [Marks(0); half_width]
  if most_runs > 0 { look_for_run(edit bank, runs[0], row, edit missed, all) }
  if most_runs > 1 { look_for_run(edit bank, runs[1], row, edit missed, all) }
  if runs[2].wanted != 0 {
    look_for_run(edit bank, runs[2], row, edit missed, all)
    look_for_run(edit bank, runs[3], row, edit missed, all)
  }

  tag = prefix_of(page, 2)
  look_for_run(edit bank, data_run(u32.wrap(bank.slot(tag)), u32.wrap(tag)), row, edit missed, all)
  missed
}

inline fn data_run(slot: u32, tag: u32) -> Run {
  Run { slot, tag, wanted: marks.read(data_part, 1), missed: marks.down_to(data_part, 2) }
}

inline fn look_for_run(
  edit bank: Bank<half_width>,
  run: Run,
  row: Half,
  edit missed: Half,
  all: ProofOnly<[Run; 4]>,
) {
  spec key = Key { slot: run.slot, tag: run.tag }
  proved require are_misses_of(missed, all, row)
    and (all.has(run) or run == data_run(run.slot, run.tag))
  claim bank.only_gained(old bank, key) and are_misses_of(missed, all, row)
  claim every k in 0..half_width {
    missed[k] == (old missed)[k] | if (old bank).has(key, k) { 0 } else { if_missed(run, row[k]) }
  }

  had = bank.exchange(Int(run.slot), run.tag, k => row[k] & run.wanted != 0)
  for k in 0..half_width {
    missed[k] |= if (row[k] & run.wanted != 0) & (had[k] != run.tag) { run.missed } else { 0 }
  }

  prove every k in 0..half_width { is_within(missed[k], if_all_miss(all, row[k])) } by {
    all_misses_within(all, row[k], if_all_miss(all, row[k]))
    prove is_within(if_missed(run, row[k]), if_all_miss(all, row[k]))
    union_is_within((old missed)[k], if_missed(run, row[k]), if_all_miss(all, row[k]))
  }
}

simd fn GivenWalkCache.run_upper_levels(edit self, walks: Walks, edit rows: [Half]) {
  require rows.size == walks.size
  claim are_within(rows, old rows) and @runs == old @runs and @cache.level2 == old @cache.level2

  simd512.enable()
  (routes, pages) = (walks.routes(), walks.pages())
  enabled = @enabled
  for n in 0..rows.size {
    var row = rows[n]
    for part in reverse 0..top_level + 1 {
      invariant every k in 0..half_width { is_within(row[k], (old rows)[n][k]) }

      page = if part == data_part { pages[n] } else { @table_pages[Int(routes[n])][part - 1] }
      @cache.look(page, part, 3, enabled, edit row)
      @cache.look(page, part, 4, enabled, edit row)
    }

    rows[n] = row
  }
}

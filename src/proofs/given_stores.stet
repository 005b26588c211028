// Why the given lanes' host stores never take one entry for another, and never add a read.
part of given_stores

// For each page size.
spec fn slots_in(bank: Bank<half_width>) -> Int { (bank.size() - 5) / 3 }

spec fn high_of(is_wide: Bool, prefix: u64) -> u32? {
  if is_wide { u32(prefix >> 32) } else { none }
}

// The nested TLB's key for a host page of this level.
spec fn page_key(slots: Int, is_wide: Bool, level: Int, prefix: u64) -> Key {
  Key {
    slot: (level - 1) * slots + (u32.wrap(prefix) & u32.wrap(slots - 1)),
    tag: u32.wrap(prefix),
    high: high_of(is_wide, prefix),
  }
}

// `Machine.has_wide_pages` gives the limit on a page that the host maps. No page gets a spare slot.
pub proof fn pages_have_their_own_keys(
  slots: Int,
  is_wide: Bool,
  level: Level,
  prefix: u64,
  other_level: Level,
  other: u64,
) {
  spec key = page_key(slots, is_wide, level, prefix)

  require is_size(slots), level < top_level, other_level < top_level
  require max(prefix, other) < if is_wide { 1 << 36 } else { 1 << 31 }

  claim key.is_real() and key.slot < 3 * slots
  claim if key.is_like(page_key(slots, is_wide, other_level, other)) {
    level == other_level and prefix == other
  }
}

spec fn is_data_lookup(lookup: DataLookup, ending: u32, slots: Int) -> Bool {
  if classes.host_landing(ending) is some(landing) and landing.is_mapped() {
    lookup.shift == 9 * (landing.given - 1)
      and lookup.first_slot == (landing.given - 1) * slots
      and lookup.slot_mask == slots - 1
  } else {
    lookup.shift == 0
      and lookup.first_slot == 3 * slots
      and lookup.slot_mask == 0
      and lookup.skipped == 0
  }
}

// The level and the prefix of the host page that has a route's table of this level.
spec fn host_page_of(machine: Machine, route: Route, level: Level) -> (Int, u64)? {
  home = try machine.home_for(route, :given, level)
  (home.landing.given, prefix_of(home.page, home.landing.given))
}

// It has the key of the table's host page. Or it goes to a spare slot, if the route has no such
// table, or has a lower one in the same host page.
spec fn is_table_lookup(
  lookup: TableLookup,
  high: u32,
  machine: Machine,
  route: Route,
  slots: Int,
  level: Level,
) -> Bool {
  page = host_page_of(machine, route, level)
  is_spare = lookup.slot == 3 * slots + level
  (host_level, prefix) = page else return is_spare
  Key { slot: lookup.slot, tag: lookup.tag, high } == page_key(slots, true, host_level, prefix)
    or (is_spare and any lower in 1..level { host_page_of(machine, route, lower) == page })
}

spec fn are_table_lookups(
  lookups: [TableLookup; 4],
  highs: [u32; 4],
  machine: Machine,
  route: Route,
  slots: Int,
) -> Bool {
  every level in 1..=top_level {
    is_table_lookup(lookups[level - 1], highs[level - 1], machine, route, slots, level)
  }
}

spec fn NestedTlb.table_key(self, route: Int, level: Level) -> Key {
  lookups = @for_tables.get(route) else return Key { slot: 0, tag: no_tag }
  high = if @bank.is_wide() { @high_tags.get(route)?.get(level - 1) } else { none }
  Key { slot: lookups[level - 1].slot, tag: lookups[level - 1].tag, high }
}

// The store has gained no other key, and only a lane that had this one skips more reads.
spec fn has_looked(
  before: NestedTlb,
  after: NestedTlb,
  key: Key,
  had_skipped: Half,
  skipped: Half,
) -> Bool {
  after.bank.only_gained(before.bank, key)
    and every k in 0..half_width { skipped[k] == had_skipped[k] or before.bank.has(key, k) }
}

// The route has a table of this level, which the host maps with 4K pages under this level-2 entry.
spec fn is_table_under(machine: Machine, route: Route, level: Level, tag: u32) -> Bool {
  machine.home_for(route, :given, level) is some(home)
    and home.landing.given == 1
    and prefix_of(home.page, 2) == tag
}

spec fn is_run_of(run: Run, machine: Machine, route: Route) -> Bool {
  (every level in 1..=top_level {
    run.wanted & marks.read(level, 1) == 0 or is_table_under(machine, route, level, run.tag)
  })
    and (run.missed == 0 or any level in 1..=top_level {
      run.missed == marks.down_to(level, 2) and is_table_under(machine, route, level, run.tag)
    })
}

spec fn if_missed(run: Run, found: Marks) -> Marks {
  if found & run.wanted != 0 { run.missed } else { 0 }
}

spec fn if_all_miss(runs: [Run; 4], found: Marks) -> Marks {
  opaque
  if_missed(runs[0], found)
    | if_missed(runs[1], found)
    | if_missed(runs[2], found)
    | if_missed(runs[3], found)
    | if_missed(data_run(0, 0), found)
}

spec fn are_misses_of(missed: Half, runs: [Run; 4], row: Half) -> Bool {
  every k in 0..half_width { is_within(missed[k], if_all_miss(runs, row[k])) }
}

proof fn union_is_within(a: Marks, b: Marks, limit: Marks) {
  claim is_within(a | b, limit) == (is_within(a, limit) and is_within(b, limit)) by bits
}

proof fn union_of_five(a: Marks, b: Marks, c: Marks, d: Marks, e: Marks, limit: Marks) {
  claim is_within(a | b | c | d | e, limit)
    == (is_within(a, limit)
      and is_within(b, limit)
      and is_within(c, limit)
      and is_within(d, limit)
      and is_within(e, limit)) by bits
}

proof fn all_misses_within(runs: [Run; 4], found: Marks, limit: Marks) {
  claim is_within(if_all_miss(runs, found), limit)
    == (is_within(if_missed(data_run(0, 0), found), limit)
      and every run in runs { is_within(if_missed(run, found), limit) })

  union_of_five(
    if_missed(runs[0], found),
    if_missed(runs[1], found),
    if_missed(runs[2], found),
    if_missed(runs[3], found),
    if_missed(data_run(0, 0), found),
    limit,
  )
}

proof fn given_back_is_within(
  left: Marks,
  found: Marks,
  missed: Marks,
  enabled: Marks,
  limit: Marks,
) {
  claim if is_within(left, found | (missed & enabled)) and is_within(missed, limit) {
    is_within(left, found | limit)
  } by bits
}

pub proof fn gives_back_within(
  cache: GivenWalkCache,
  machine: Machine,
  lane: Lane,
  route: u32,
  ending: u32,
  full: Marks,
  found: Marks,
) {
  require cache.is_for(machine),
    lane.guest is :given,
    lane.host is :given,
    route < machine.routes.size
  require classes.is_walk_of(full, machine, lane, machine.routes[route], ending),
    is_within(found, full)
  claim is_within(found | cache.may_give_back(route, found), full)

  prove every run in cache.runs[route] { is_within(if_missed(run, found), full) } by {
    prove every level in 1..=top_level {
      full == 0
        or not is_table_under(machine, machine.routes[route], level, run.tag)
        or is_within(marks.down_to(level, 2), full)
    }
  }

  prove is_within(if_missed(data_run(0, 0), found), full)

  all_misses_within(cache.runs[route], found, full)
  union_is_within(found, cache.may_give_back(route, found), full)
}

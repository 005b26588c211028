// Why the given lanes' nested TLB never takes one page for another.
part of given_nested_tlb

// For each page size.
spec fn slots_in(bank: Bank<half_width>) -> Int { (bank.size() - 5) / 3 }

spec fn high_of(is_wide: Bool, prefix: u64) -> u32? {
  if is_wide { u32(prefix >> 32) } else { none }
}

// The nested TLB's key for a host page of this level.
spec fn page_key(slots: Int, is_wide: Bool, level: Int, prefix: u64) -> Key {
  Key {
    slot: (level - 1) * slots + (u32.wrap(prefix) & u32.wrap(slots - 1)),
    tag: u32.wrap(prefix),
    high: high_of(is_wide, prefix),
  }
}

// `Machine.has_wide_pages` gives the limit on a page that the host maps. No page gets a spare slot.
pub proof fn pages_have_their_own_keys(
  slots: Int,
  is_wide: Bool,
  level: Level,
  prefix: u64,
  other_level: Level,
  other: u64,
) {
  spec key = page_key(slots, is_wide, level, prefix)

  require is_size(slots), level < top_level, other_level < top_level
  require max(prefix, other) < if is_wide { 1 << 36 } else { 1 << 31 }

  claim key.is_real() and key.slot < 3 * slots
  claim if key.is_like(page_key(slots, is_wide, other_level, other)) {
    level == other_level and prefix == other
  }
}

spec fn is_data_lookup(lookup: DataLookup, ending: u32, slots: Int) -> Bool {
  if classes.host_landing(ending) is some(landing) and landing.is_mapped() {
    lookup.shift == 9 * (landing.given - 1)
      and lookup.first_slot == (landing.given - 1) * slots
      and lookup.slot_mask == slots - 1
  } else {
    lookup.shift == 0
      and lookup.first_slot == 3 * slots
      and lookup.slot_mask == 0
      and lookup.skipped == 0
  }
}

// The level and the prefix of the host page that has a route's table of this level.
spec fn host_page_of(machine: Machine, route: Route, level: Level) -> (Int, u64)? {
  home = try machine.home_for(route, :given, level)
  (home.landing.given, prefix_of(home.page, home.landing.given))
}

// It has the key of the table's host page. Or it goes to a spare slot, if the route has no such
// table, or has a lower one in the same host page.
spec fn is_table_lookup(
  lookup: TableLookup,
  high: u32,
  machine: Machine,
  route: Route,
  slots: Int,
  level: Level,
) -> Bool {
  page = host_page_of(machine, route, level)
  is_spare = lookup.slot == 3 * slots + level
  (host_level, prefix) = page else return is_spare
  Key { slot: lookup.slot, tag: lookup.tag, high } == page_key(slots, true, host_level, prefix)
    or (is_spare and any lower in 1..level { host_page_of(machine, route, lower) == page })
}

spec fn are_table_lookups(
  lookups: [TableLookup; 4],
  highs: [u32; 4],
  machine: Machine,
  route: Route,
  slots: Int,
) -> Bool {
  every level in 1..=top_level {
    is_table_lookup(lookups[level - 1], highs[level - 1], machine, route, slots, level)
  }
}

spec fn NestedTlb.table_key(self, route: Int, level: Level) -> Key {
  lookups = @for_tables.get(route) else return Key { slot: 0, tag: no_tag }
  high = if @bank.is_wide() { @high_tags.get(route)?.get(level - 1) } else { none }
  Key { slot: lookups[level - 1].slot, tag: lookups[level - 1].tag, high }
}

// The store has gained no other key, and only a lane that had this one skips more reads.
spec fn has_looked(
  before: NestedTlb,
  after: NestedTlb,
  key: Key,
  had_skipped: Half,
  skipped: Half,
) -> Bool {
  after.bank.only_gained(before.bank, key)
    and every k in 0..half_width { skipped[k] == had_skipped[k] or before.bank.has(key, k) }
}

// Why the TLB and the guest's walk cache never take one entry for another.
part of guest_stores

// The keys of one address's entries, in stores of these sizes.
spec data Keys { address: u64, tlb: u32, cache: u32, is_wide: Bool }

spec fn Keys.of_page(self, level: Level) -> Key {
  if level > 1 {
    tag = tag_above(tag_of(@address), level)
    return Key { slot: slot_in(level - 1, @tlb, tag), tag }
  }

  page = u32.wrap(@address >> 12)
  Key {
    slot: slot_in(0, @tlb, page),
    tag: tag_of(@address),
    high: if @is_wide { page } else { none },
  }
}

spec fn Keys.of_table(self, level: Level) -> Key {
  require level > 1

  tag = tag_above(tag_of(@address), level)
  Key { slot: 3 *% @tlb +% slot_in(level - 2, @cache, tag), tag }
}

spec fn GuestStores.keys(self, address: u64) -> Keys {
  Keys { address, tlb: @tlb_slots, cache: @cache_slots, is_wide: @bank.is_wide() }
}

// A TLB that's turned off needn't, since no lane asks it.
spec fn GuestStores.tells_pages_apart(self) -> Bool {
  @bank.is_wide() or @tlb_slots >= 1 << implied_bits
}

pub proof fn pages_have_their_own_keys(
  stores: GuestStores,
  address: u64,
  level: Level,
  other: u64,
  other_level: Level,
) {
  spec key = stores.keys(address).of_page(level)

  require stores.tells_pages_apart(), level < top_level, other_level < top_level

  claim key.is_real()
  claim if key.is_like(stores.keys(other).of_page(other_level)) {
    level == other_level and entry_number(address, level) == entry_number(other, level)
  }

  page_slot_is_in_its_level(stores.keys(address), level)
  page_slot_is_in_its_level(stores.keys(other), other_level)
  if level == other_level and level > 1 {
    tag_is_number(address, level)
    tag_is_number(other, level)
  } else if level == other_level {
    slot_tells_low_bits(stores.tlb_slots, u32.wrap(address >> 12), u32.wrap(other >> 12))
  }

  cases level, other_level
}

pub proof fn tables_have_their_own_keys(
  stores: GuestStores,
  address: u64,
  level: Level,
  other: u64,
  other_level: Level,
) {
  spec key = stores.keys(address).of_table(level)

  require level > 1

  claim key.is_real()
  claim if other_level < top_level { not key.is_like(stores.keys(other).of_page(other_level)) }
  claim if other_level > 1 and key.is_like(stores.keys(other).of_table(other_level)) {
    level == other_level and entry_number(address, level) == entry_number(other, level)
  }

  tag_is_number(address, level)
  table_slot_is_in_its_level(stores.keys(address), level)
}

proof fn tag_is_number(address: u64, level: Level) {
  require level > 1
  claim tag_above(tag_of(address), level) == entry_number(address, level)
}

proof fn slot_tells_low_bits(slots: u32, page: u32, other: u32) {
  require is_size(slots)
  claim if slots >= 32 and page & (slots -% 1) == other & (slots -% 1) {
    page % 32 == other % 32
  } by bits
}

proof fn page_slot_is_in_its_level(keys: Keys, level: Level) {
  require is_size(keys.tlb), level < top_level
  claim (level - 1) * keys.tlb <= keys.of_page(level).slot < level * keys.tlb
}

proof fn table_slot_is_in_its_level(keys: Keys, level: Level) {
  spec slot = keys.of_table(level).slot - 3 * keys.tlb

  require is_size(keys.tlb), is_size(keys.cache), level > 1

  claim (level - 2) * keys.cache <= slot < (level - 1) * keys.cache
}

spec fn Block.has_level(self, at: Int, level: Level, tag: u32, tlb: u32, cache: u32) -> Bool {
  level > 1
    and @tags[level - 1].get(at) == tag
    and @tlb_slots[level - 1].get(at) == slot_in(level - 1, tlb, tag)
    and @cache_slots[level - 1].get(at) == 3 *% tlb +% slot_in(level - 2, cache, tag)
}

spec fn Block.has_keys(self, at: Int, address: u64, tlb: u32, cache: u32) -> Bool {
  (page, tag) = (u32.wrap(address >> 12), tag_of(address))
  @pages.get(at) == page
    and @tags[0].get(at) == tag
    and @tlb_slots[0].get(at) == slot_in(0, tlb, page)
    and @has_level(at, 2, tag_above(tag, 2), tlb, cache)
    and @has_level(at, 3, tag_above(tag, 3), tlb, cache)
    and @has_level(at, 4, tag_above(tag, 4), tlb, cache)
}

spec fn are_walking(set: LaneSet, row: Row, part: Part) -> Bool {
  every k in 0..lane_count {
    has_lane(set, k) == (row[k] & marks.read(part, top_level) != 0)
  }
}

proof fn row_is_left(starts: [Start], class: u32, row: Row, given: Half, asking: Asking, at: Int) {
  require 0 <= at < block_size, every k in 0..half_width { given[k] == row[k] }
  require every k in 0..lane_count { is_within(row[k], full_walk(starts, class, k)) }
  require are_walking(asking.for_data[at], row, data_part),
    are_walking(asking.for_level1[at], row, 1)
  require are_walking(asking.for_level2[at], row, 2),
    are_walking(asking.for_root[at], row, top_level)
  claim is_left_of(starts, class, given, asking, at)
}

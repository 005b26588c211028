// The two stores that go by guest-virtual addresses: the TLB and the guest's walk cache.
part proofs/guest_stores

import masks
import cpu/simd512
import ./bank { Bank, Key, is_size }
import ./batch { block_size }
import ./classes { Classes, Start, full_walk }
import ./destinations { entry_number }
import ./lanes { Half, Lane, LaneSet, Row, first_resized, half_width, has_lane, lane_count }
import ./marks { Marks, Part, data_part, guest_part, is_within, read_count }
import ./paging { Level, top_level }
import ./shortcuts { Shortcuts }

// The bits above these only repeat the highest.
const address_bits: u64 = (1 << 48) - 1

// A page's 36-bit number fits in a tag if its slot already tells this many of the bits.
const implied_bits = 5

// What's left of each access's marks. Only the first items of each list count.
pub type Marked { pub given: List<Half> = [], pub readonly asking: List<Asking> = [] }

// Some lanes, for each access of a block.
pub type LaneSets = [LaneSet; block_size]

// The lanes that still need the host to find the data, and each of the guest's tables. A lane needs
// the level-3 table just when it needs the root, if there is one.
pub data Asking {
  for_data: LaneSets = [0; block_size],
  for_level1: LaneSets = [0; block_size],
  for_level2: LaneSets = [0; block_size],
  for_root: LaneSets = [0; block_size],
}

pub fn Marked.new() -> Marked { Marked {} }

// One bank has the TLB's slots for levels 1 to 3, and then the walk cache's for levels 2 to 4.
pub type GuestStores {
  bank: Bank<lane_count>,
  tlb_slots: u32,
  cache_slots: u32,
  has_walk_cache: Row,
  has_large_pages: Bool,  // in both layers at once, in any lane
  counted: Row,
  pub readonly reads: [Int; lane_count] = [0; lane_count],
}
  claim is_size(@tlb_slots) and is_size(@cache_slots)
  claim every k in 0..lane_count { @counted[k] == counted_in(k) }

// `reads` counts all that a given lane has left, but only the guest's own in a resized lane.
pub spec fn counted_in(lane: Int) -> Marks {
  if lane < first_resized { 0xffff_ffff } else { 0xf0_0000 }
}

// How many it would count for these accesses, if no store helped.
pub spec fn most_counted(starts: [Start], found_classes: [u32], lane: Int) -> Int {
  found_classes.sum(class => read_count(full_walk(starts, class, lane) & counted_in(lane)))
}

// An access is left with no read that a full walk doesn't make, and asks the host for no other.
pub spec fn is_left_of(starts: [Start], class: u32, given: Half, asking: Asking, at: Int) -> Bool {
  opaque
  (every k in 0..half_width { is_within(given[k], full_walk(starts, class, k)) })
    and every k in 0..lane_count {
      full = full_walk(starts, class, k)
      (not asks(asking.for_data, at, k) or marks.of_part(full, data_part) != 0)
        and (not asks_for_a_table(asking, at, k) or full != 0)
    }
}

pub spec fn asks(sets: LaneSets, at: Int, lane: Int) -> Bool {
  0 <= at < block_size and 0 <= lane < lane_count and has_lane(sets[at], lane)
}

pub spec fn asks_for_a_table(asking: Asking, at: Int, lane: Int) -> Bool {
  asks(asking.for_level1, at, lane)
    or asks(asking.for_level2, at, lane)
    or asks(asking.for_root, at, lane)
}

pub spec fn are_left_of(
  starts: [Start],
  found_classes: [u32],
  given: [Half],
  asking: [Asking],
) -> Bool {
  found_classes.size <= given.size
    and found_classes.size <= block_size * asking.size
    and every n, class in found_classes {
      is_left_of(starts, class, given[n], asking[n / block_size], n % block_size)
    }
}

pub fn GuestStores.new(
  shortcuts: Shortcuts,
  all_lanes: [Lane],
  all_classes: Classes,
) -> GuestStores {
  claim result.bank.is_empty() and every k in 0..lane_count { result.reads[k] == 0 }
  claim if shortcuts.tlb > 0 { result.tells_pages_apart() }

  (tlb_slots, cache_slots) = (max(shortcuts.tlb, 1), max(shortcuts.guest_walk, 1))
  var counted = [marks.down_to(guest_part, 1); lane_count]
  counted[..first_resized].fill(Marks.max_value())
  GuestStores {
    bank: Bank(3 * (tlb_slots + cache_slots), is_wide: 0 < shortcuts.tlb < 1 << implied_bits),
    tlb_slots: u32(tlb_slots),
    cache_slots: u32(cache_slots),
    has_walk_cache: lanes.those_with(all_lanes, lane => lane.shortcuts.guest_walk > 0),
    has_large_pages: all_classes.starts.any(start => start.tlb_lanes[1] | start.tlb_lanes[2] != 0),
    counted,
  }
}

pub fn GuestStores.run(
  edit self,
  all_classes: Classes,
  addresses: [u64],
  found_classes: [u32],
  edit marked: Marked,
) {
  claim are_left_of(all_classes.starts, found_classes, marked.given, marked.asking)
  claim every k in 0..lane_count {
    @reads[k] <= (old @reads)[k] + most_counted(all_classes.starts, found_classes, k)
  }

  marked.given.grow_to(addresses.size, [0; half_width])
  marked.asking.grow_to(addresses.size / block_size, Asking {})
  @run_all(
    all_classes.starts,
    addresses,
    found_classes,
    edit marked.given[..addresses.size],
    edit marked.asking[..addresses.size / block_size],
  )
}

// Working these out for a block at a time takes few instructions. Tags and slots go by level, from
// 1 up.
data Block {
  classes: [u32; block_size] = [0; block_size],
  pages: [u32; block_size] = [0; block_size],  // their low 32 bits, a wide tag's other half
  tags: [[u32; block_size]; 4] = [[0; block_size]; 4],
  tlb_slots: [[u32; block_size]; 4] = [[0; block_size]; 4],
  cache_slots: [[u32; block_size]; 4] = [[0; block_size]; 4],
}

inline fn GuestStores.fill(self, addresses: [u64], found_classes: [u32], edit block: Block) {
  require addresses.size == block_size, found_classes.size == block_size
  claim every n in 0..block_size {
    block.classes[n] == found_classes[n]
      and block.has_keys(n, addresses[n], @tlb_slots, @cache_slots)
  }

  for at in 0..block_size by 16 {
    invariant every n in 0..at {
      block.classes[n] == found_classes[n]
        and block.has_keys(n, addresses[n], @tlb_slots, @cache_slots)
    }

    for k in 0..16 { block.classes[at + k] = found_classes[at + k] }
    var pages = [u32(0); 16], tags = [u32(0); 16]
    for k in 0..16 { pages[k] = u32.wrap(addresses[at + k] >> 12) }
    for k in 0..16 { tags[k] = tag_of(addresses[at + k]) }
    for k in 0..16 { block.pages[at + k] = pages[k] }
    for k in 0..16 { block.tags[0][at + k] = tags[k] }
    for k in 0..16 {
      block.tlb_slots[0][at + k] = slot_in(0, @tlb_slots, pages[k])
    }

    block.fill_level(at, 2, tags, @tlb_slots, @cache_slots)
    block.fill_level(at, 3, tags, @tlb_slots, @cache_slots)
    block.fill_level(at, 4, tags, @tlb_slots, @cache_slots)
  }
}

inline fn Block.fill_level(
  edit self,
  at: Int,
  level: Level,
  tags: [u32; 16],
  tlb: u32,
  cache: u32,
) {
  require level > 1, 0 <= at <= block_size - 16
  claim @classes == old @classes and @pages == old @pages
  claim every above in 0..top_level {
    every n in 0..block_size {
      if above == level - 1 and at <= n < at + 16 {
        @has_level(n, level, tag_above(tags[n - at], level), tlb, cache)
      } else {
        @tags[above][n] == (old @tags)[above][n]
          and @tlb_slots[above][n] == (old @tlb_slots)[above][n]
          and @cache_slots[above][n] == (old @cache_slots)[above][n]
      }
    }
  }

  above = level - 1
  var entries = [u32(0); 16], tlb_slots = [u32(0); 16], cache_slots = [u32(0); 16]
  for k in 0..16 { entries[k] = tag_above(tags[k], level) }
  for k in 0..16 { tlb_slots[k] = slot_in(above, tlb, entries[k]) }
  for k in 0..16 {
    cache_slots[k] = 3 *% tlb +% slot_in(above - 1, cache, entries[k])
  }

  put_lanes(entries, at, edit @tags[above])
  put_lanes(tlb_slots, at, edit @tlb_slots[above])
  put_lanes(cache_slots, at, edit @cache_slots[above])
}

inline fn put_lanes(values: [u32; 16], at: Int, edit all: [u32; block_size]) {
  require 0 <= at <= block_size - 16
  claim every n in 0..block_size {
    all[n] == if at <= n < at + 16 { values[n - at] } else { (old all)[n] }
  }

  for k in 0..16 { all[at + k] = values[k] }
}

inline fn tag_of(address: u64) -> u32 { u32((address & address_bits) >> (12 + implied_bits)) }

// The tag of a higher level's entry, given that of level 1.
inline fn tag_above(tag: u32, level: Level) -> u32 {
  require level > 1

  tag >> (9 * (level - 1) - implied_bits)
}

// An entry's slot, after some other levels' slots.
inline fn slot_in(earlier_levels: Int, slots: u32, entry: u32) -> u32 {
  u32.wrap(earlier_levels) *% slots +% (entry & (slots -% 1))
}

simd fn GuestStores.run_all(
  edit self,
  starts: [Start],
  addresses: [u64],
  found_classes: [u32],
  edit given: [Half],
  edit asking: [Asking],
) {
  require addresses.size == found_classes.size == given.size == asking.size * block_size
  require addresses.size <= lanes.most_accesses
  claim are_left_of(starts, found_classes, given, asking)
  claim every k in 0..lane_count {
    @reads[k] <= (old @reads)[k] + most_counted(starts, found_classes, k)
  }

  simd512.enable()
  var reads = [u32(0); lane_count], block = Block {}
  for number in 0..asking.size {
    spec done = block_size * number

    invariant every k in 0..lane_count {
      reads[k] <= 32 * done and reads[k] <= most_counted(starts, found_classes[..done], k)
    }

    (first, end) = (block_size * number, block_size * (number + 1))
    @fill(addresses[first..end], found_classes[first..end], edit block)
    spec own = addresses[first..end]
    edit halves = given[first..end]
    edit wanted = asking[number]
    if @bank.is_wide() {
      @run_block(starts, block, proof_only(own), true, true, edit halves, edit wanted, edit reads)
    } else if @has_large_pages {
      @run_block(starts, block, proof_only(own), false, true, edit halves, edit wanted, edit reads)
    } else {
      @run_block(starts, block, proof_only(own), false, false, edit halves, edit wanted, edit reads)
    }
  }

  for k in 0..lane_count { @reads[k] += reads[k] }
}

inline fn GuestStores.run_block(
  edit self,
  starts: [Start],
  block: Block,
  addresses: ProofOnly<List<u64>>,
  is_wide: Bool,
  has_large_pages: Bool,
  edit given: [Half],
  edit asking: Asking,
  edit reads: [u32; lane_count],
) {
  require given.size == block_size
  proved require is_wide == @bank.is_wide() and addresses.size == block_size
  proved require every n in 0..block_size {
    block.has_keys(n, addresses[n], @tlb_slots, @cache_slots)
  }

  proved require every count in reads { count <= 32 * lanes.most_accesses }
  claim @reads == old @reads
  claim every n in 0..block_size { is_left_of(starts, block.classes[n], given[n], asking, n) }
  claim every k in 0..lane_count {
    reads[k] - (old reads)[k] <= min(32 * block_size, most_counted(starts, block.classes, k))
  }

  (enabled, counted) = (@has_walk_cache, @counted)
  for at in 0..block_size {
    invariant every n in 0..at { is_left_of(starts, block.classes[n], given[n], asking, n) }
    invariant every k in 0..lane_count {
      reads[k] - (old reads)[k] <= min(32 * at, most_counted(starts, block.classes[..at], k))
    }

    start = starts[Int(block.classes[at])]
    keys: ProofOnly<Keys> = proof_only(@keys(addresses[at]))
    var row = start.marks
    look_for_page(edit @bank, block, at, keys, 1, is_wide, start.tlb_lanes[0], edit row)
    if has_large_pages {
      look_for_page(edit @bank, block, at, keys, 2, false, start.tlb_lanes[1], edit row)
      look_for_page(edit @bank, block, at, keys, 3, false, start.tlb_lanes[2], edit row)
    }

    look_for_table(edit @bank, block, at, keys, 2, enabled, edit row)
    look_for_table(edit @bank, block, at, keys, 3, enabled, edit row)
    look_for_table(edit @bank, block, at, keys, 4, enabled, edit row)
    prove every k in 0..lane_count {
      read_count(row[k] & counted[k])
        <= read_count(full_walk(starts, block.classes[at], k) & counted_in(k))
    }

    add_counted(edit reads, row, counted)
    for k in 0..half_width { given[at][k] = row[k] }
    asking.for_data[at] = lanes_walking(row, data_part)
    asking.for_level1[at] = lanes_walking(row, 1)
    asking.for_level2[at] = lanes_walking(row, 2)
    asking.for_root[at] = lanes_walking(row, top_level)
    proof row_is_left(starts, block.classes[at], row, given[at], asking, at)
    prove every n in 0..at { is_left_of(starts, block.classes[n], given[n], asking, n) }
  }
}

inline fn add_counted(edit reads: [u32; lane_count], row: Row, counted: Row) {
  proved require every count in reads { count + 32 <= u32.max_value() }
  claim every k in 0..lane_count { reads[k] == (old reads)[k] + read_count(row[k] & counted[k]) }

  for k in 0..lane_count { reads[k] = marks.add_reads(reads[k], row[k] & counted[k]) }
}

inline fn lanes_walking(row: Row, part: Part) -> LaneSet {
  claim are_walking(result, row, part)

  masks.bitmask_x16(k => row[k] & marks.read(part, top_level) != 0)
}

inline fn look_for_page(
  edit bank: Bank<lane_count>,
  block: Block,
  at: Int,
  keys: ProofOnly<Keys>,
  level: Level,
  is_wide: Bool,
  asking: LaneSet,
  edit row: Row,
) {
  proved require level < top_level and is_wide == (level == 1 and keys.is_wide)
  proved require block.has_keys(at, keys.address, keys.tlb, keys.cache)
  claim bank.only_gained(old bank, keys.of_page(level))
  claim (old bank).explains(old row, row, keys.of_page(level))

  (slot, tag) = (Int(block.tlb_slots[level - 1][at]), block.tags[level - 1][at])
  high: u32? = if is_wide { block.pages[at] } else { none }
  had = bank.exchange_wide(slot, tag, high, k => has_lane(asking, k))
  for k in 0..lane_count {
    row[k] = if has_lane(asking, k) & (had[k] == tag) { 0 } else { row[k] }
  }
}

// A lane asks about an entry if it still has to read the table below. A hit skips the entry and all
// above it, and the host's walks for their tables and for the one below.
inline fn look_for_table(
  edit bank: Bank<lane_count>,
  block: Block,
  at: Int,
  keys: ProofOnly<Keys>,
  level: Level,
  enabled: Row,
  edit row: Row,
) {
  require level > 1
  proved require block.has_keys(at, keys.address, keys.tlb, keys.cache)
  claim bank.only_gained(old bank, keys.of_table(level))
  claim (old bank).explains(old row, row, keys.of_table(level))

  (slot, tag) = (Int(block.cache_slots[level - 1][at]), block.tags[level - 1][at])
  wanted = marks.read(level - 1, top_level)
  skipped = marks.down_to(guest_part, level) | marks.parts_from(level - 1)
  had = bank.exchange(slot, tag, k => row[k] & (enabled[k] & wanted) != 0)

  // A lane that doesn't ask has either lost these reads already, or never been given this tag.
  for k in 0..lane_count {
    row[k] = if had[k] == tag { row[k] & ~skipped } else { row[k] }
  }
}

// The two stores that go by guest-virtual addresses: the TLB and the guest's walk cache.
import masks
import cpu/simd512
import ./bank { Bank }
import ./batch { block_size }
import ./classes { Classes, Start }
import ./lanes { Half, Lane, LaneSet, Row, first_resized, half_width, has_lane, lane_count }
import ./marks { Marks, Part, data_part, guest_part }
import ./paging { Level, top_level }
import ./shortcuts { Shortcuts }

// The bits above these only repeat the highest.
const address_bits: u64 = (1 << 48) - 1

// A page's 36-bit number fits in a tag if its slot already tells this many of the bits.
const implied_bits = 5

// What's left of each access's marks. Only the first items of each list count.
pub type Marked { pub given: List<Half> = [], pub readonly asking: List<Asking> = [] }

// For a block of accesses, the lanes that still need the host to find the data, the guest's level-1
// table, its level-2 table and its root. A lane needs the level-3 table just when it needs the
// root, if there is one.
pub type Asking = [[LaneSet; block_size]; 4]

pub fn Marked.new() -> Marked { Marked {} }

// One bank has the TLB's slots for levels 1 to 3, and then the walk cache's for levels 2 to 4.
pub type GuestStores {
  bank: Bank<lane_count>,
  tlb_slots: u32,
  cache_slots: u32,
  has_walk_cache: Row,
  has_large_pages: Bool,  // in both layers at once, in any lane
  counted: Row,
  pub readonly reads: [Int; lane_count] = [0; lane_count],
}

// `reads` counts all that a given lane has left, but only the guest's own in a resized lane.
pub fn GuestStores.new(
  shortcuts: Shortcuts,
  all_lanes: [Lane],
  all_classes: Classes,
) -> GuestStores {
  (tlb_slots, cache_slots) = (max(shortcuts.tlb, 1), max(shortcuts.guest_walk, 1))
  var counted = [marks.down_to(guest_part, 1); lane_count]
  counted[..first_resized].fill(Marks.max_value())
  GuestStores {
    bank: Bank(3 * (tlb_slots + cache_slots), is_wide: 0 < shortcuts.tlb < 1 << implied_bits),
    tlb_slots: u32(tlb_slots),
    cache_slots: u32(cache_slots),
    has_walk_cache: lanes.those_with(all_lanes, lane => lane.shortcuts.guest_walk > 0),
    has_large_pages: all_classes.starts.any(start => start.tlb_lanes[1] | start.tlb_lanes[2] != 0),
    counted,
  }
}

pub fn GuestStores.run(
  edit self,
  all_classes: Classes,
  addresses: [u64],
  found_classes: [u32],
  edit marked: Marked,
) {
  marked.given.grow_to(addresses.size, [0; half_width])
  marked.asking.grow_to(addresses.size / block_size, [[0; block_size]; 4])
  @run_all(
    all_classes.starts,
    addresses,
    found_classes,
    edit marked.given[..addresses.size],
    edit marked.asking[..addresses.size / block_size],
  )
}

// Working these out for a block at a time takes few instructions. Tags and slots go by level, from
// 1 up.
data Block {
  classes: [u32; block_size] = [0; block_size],
  pages: [u32; block_size] = [0; block_size],  // their low 32 bits, a wide tag's other half
  tags: [[u32; block_size]; 4] = [[0; block_size]; 4],
  tlb_slots: [[u32; block_size]; 4] = [[0; block_size]; 4],
  cache_slots: [[u32; block_size]; 4] = [[0; block_size]; 4],
}

inline fn GuestStores.fill(self, addresses: [u64], found_classes: [u32], edit block: Block) {
  require addresses.size == block_size, found_classes.size == block_size

  (tlb, cache) = (@tlb_slots, @cache_slots)
  for at in 0..block_size by 16 {
    var pages = [u32(0); 16], tags = [u32(0); 16]
    for k in 0..16 { pages[k] = u32.wrap(addresses[at + k] >> 12) }
    for k in 0..16 {
      tags[k] = u32((addresses[at + k] & address_bits) >> (12 + implied_bits))
    }

    for k in 0..16 { block.classes[at + k] = found_classes[at + k] }
    for k in 0..16 { block.pages[at + k] = pages[k] }
    for k in 0..16 { block.tags[0][at + k] = tags[k] }
    for k in 0..16 { block.tlb_slots[0][at + k] = pages[k] & (tlb -% 1) }
    for above in 1..top_level {
      var entries = [u32(0); 16]
      for k in 0..16 { entries[k] = tags[k] >> (9 * above - implied_bits) }
      for k in 0..16 { block.tags[above][at + k] = entries[k] }
      for k in 0..16 {
        block.tlb_slots[above][at + k] = u32(above) *% tlb +% (entries[k] & (tlb -% 1))
      }

      for k in 0..16 {
        block.cache_slots[above][at + k] =
          3 *% tlb +% u32(above - 1) *% cache +% (entries[k] & (cache -% 1))
      }
    }
  }
}

simd fn GuestStores.run_all(
  edit self,
  starts: [Start],
  addresses: [u64],
  found_classes: [u32],
  edit given: [Half],
  edit asking: [Asking],
) {
  require addresses.size == found_classes.size == given.size == asking.size * block_size
  require addresses.size <= lanes.most_accesses

  simd512.enable()
  var reads = [u32(0); lane_count], block = Block {}
  for number, edit asks in asking {
    @fill(addresses.chunk(number, block_size), found_classes.chunk(number, block_size), edit block)
    edit halves = given.chunk(number, block_size)
    if @bank.is_wide() {
      @run_block(starts, block, true, true, edit halves, edit asks, edit reads)
    } else if @has_large_pages {
      @run_block(starts, block, false, true, edit halves, edit asks, edit reads)
    } else {
      @run_block(starts, block, false, false, edit halves, edit asks, edit reads)
    }
  }

  for k in 0..lane_count { @reads[k] += reads[k] }
}

inline fn GuestStores.run_block(
  edit self,
  starts: [Start],
  block: Block,
  is_wide: Bool,
  has_large_pages: Bool,
  edit given: [Half],
  edit asking: Asking,
  edit reads: [u32; lane_count],
) {
  require given.size == block_size

  (enabled, counted) = (@has_walk_cache, @counted)
  for at in 0..block_size {
    start = starts[Int(block.classes[at])]
    var row = start.marks
    look_for_page(edit @bank, block, at, 1, is_wide, start.tlb_lanes[0], edit row)
    if has_large_pages {
      look_for_page(edit @bank, block, at, 2, false, start.tlb_lanes[1], edit row)
      look_for_page(edit @bank, block, at, 3, false, start.tlb_lanes[2], edit row)
    }

    look_for_table(edit @bank, block, at, 2, enabled, edit row)
    look_for_table(edit @bank, block, at, 3, enabled, edit row)
    look_for_table(edit @bank, block, at, 4, enabled, edit row)
    for k in 0..lane_count { reads[k] +%= u32((row[k] & counted[k]).count_ones()) }
    for k in 0..half_width { given[at][k] = row[k] }
    asking[0][at] = lanes_walking(row, data_part)
    asking[1][at] = lanes_walking(row, 1)
    asking[2][at] = lanes_walking(row, 2)
    asking[3][at] = lanes_walking(row, top_level)
  }
}

inline fn lanes_walking(row: Row, part: Part) -> LaneSet {
  masks.bitmask_x16(k => row[k] & marks.read(part, top_level) != 0)
}

inline fn look_for_page(
  edit bank: Bank<lane_count>,
  block: Block,
  at: Int,
  level: Level,
  is_wide: Bool,
  asking: LaneSet,
  edit row: Row,
) {
  (slot, tag) = (Int(block.tlb_slots[level - 1][at]), block.tags[level - 1][at])
  var had = bank.exchange(slot, tag, k => has_lane(asking, k))
  if is_wide {
    bank.exchange_high(slot, block.pages[at], k => has_lane(asking, k), edit had)
  }

  for k in 0..lane_count {
    row[k] = if has_lane(asking, k) & (had[k] == tag) { 0 } else { row[k] }
  }
}

// A lane asks about an entry if it still has to read the table below. A hit skips the entry and all
// above it, and the host's walks for their tables and for the one below.
inline fn look_for_table(
  edit bank: Bank<lane_count>,
  block: Block,
  at: Int,
  level: Level,
  enabled: Row,
  edit row: Row,
) {
  require level > 1

  (slot, tag) = (Int(block.cache_slots[level - 1][at]), block.tags[level - 1][at])
  wanted = marks.read(level - 1, top_level)
  skipped = marks.down_to(guest_part, level) | marks.parts_from(level - 1)
  had = bank.exchange(slot, tag, k => row[k] & (enabled[k] & wanted) != 0)

  // A lane that doesn't ask has either lost these reads already, or never been given this tag.
  for k in 0..lane_count {
    row[k] = if had[k] == tag { row[k] & ~skipped } else { row[k] }
  }
}

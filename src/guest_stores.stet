// The two stores that go by guest-virtual addresses: the TLB and the guest's walk cache.
import masks
import cpu/simd512
import ./bank { Bank }
import ./classes { Classes, Start }
import ./lanes { Half, Lane, LaneSet, Row, half_width, has_lane, lane_count, resized_lanes }
import ./marks { guest_part }
import ./paging { Level, prefix, top_level }
import ./shortcuts { Shortcuts }

// The bits above these only repeat the highest.
const address_bits: u64 = (1 << 48) - 1

// A page's 36-bit number fits in a tag if its slot already tells this many of the bits.
const implied_bits = 5

// What's left of a batch's marks. Only the first items of each list count.
pub type Marked {
  pub given: List<Half> = [],            // for each access
  pub readonly walking: List<u16> = [],  // the accesses that miss the TLB in any resized lane
  pub readonly resized: List<Row> = [],  // for each of those
  pub readonly walking_count: Size = 0,
}

pub fn Marked.new() -> Marked { Marked {} }

pub type GuestStores {
  small: Bank<lane_count>,
  large: Bank<lane_count>,
  huge: Bank<lane_count>,
  level2: Bank<lane_count>,
  level3: Bank<lane_count>,
  level4: Bank<lane_count>,
  has_walk_cache: Row,
  has_large_pages: Bool,  // in both layers at once, in any lane
  pub readonly reads_left: [Int; half_width] = [0; half_width],  // before the host's stores
}

pub fn GuestStores.new(
  shortcuts: Shortcuts,
  all_lanes: [Lane],
  all_classes: Classes,
) -> GuestStores {
  GuestStores {
    small: Bank(shortcuts.tlb, is_wide: shortcuts.tlb < 1 << implied_bits),
    large: Bank(shortcuts.tlb),
    huge: Bank(shortcuts.tlb),
    level2: Bank(shortcuts.guest_walk),
    level3: Bank(shortcuts.guest_walk),
    level4: Bank(shortcuts.guest_walk),
    has_walk_cache: lanes.those_with(all_lanes, lane => lane.shortcuts.guest_walk > 0),
    has_large_pages: all_classes.starts.any(start => start.tlb_lanes[1] | start.tlb_lanes[2] != 0),
  }
}

pub fn GuestStores.run(
  edit self,
  all_classes: Classes,
  addresses: [u64],
  found_classes: [u32],
  edit marked: Marked,
) {
  marked.given.grow_to(addresses.size, [0; half_width])
  marked.walking.grow_to(addresses.size, 0)
  marked.resized.grow_to(addresses.size, [0; lane_count])
  marked.walking_count = @run_all(
    all_classes.starts,
    addresses,
    found_classes,
    edit marked.given[..addresses.size],
    edit marked.walking[..addresses.size],
    edit marked.resized[..addresses.size],
  )
}

simd fn GuestStores.run_all(
  edit self,
  starts: [Start],
  addresses: [u64],
  found_classes: [u32],
  edit given: [Half],
  edit walking: [u16],
  edit resized: [Row],
) -> Size {
  require addresses.size == found_classes.size == given.size == walking.size == resized.size
  require addresses.size <= lanes.most_accesses

  simd512.enable()
  var reads = [u32(0); lane_count], count: Size = 0
  enabled = @has_walk_cache
  for n in 0..addresses.size {
    given.prefetch(n + 16)
    resized.prefetch(n + 8)
    address = addresses[n] & address_bits
    start = starts[Int(found_classes[n])]
    var row = start.marks
    look_for_small_page(edit @small, address, start.tlb_lanes[0], edit row)
    if @has_large_pages {
      look_for_page(edit @large, address, 2, start.tlb_lanes[1], edit row)
      look_for_page(edit @huge, address, 3, start.tlb_lanes[2], edit row)
    }

    look_for_table(edit @level2, address, 2, enabled, edit row)
    look_for_table(edit @level3, address, 3, enabled, edit row)
    look_for_table(edit @level4, address, 4, enabled, edit row)
    for k in 0..lane_count { reads[k] +%= u32(row[k].count_ones()) }

    resized[n] = row
    for k in 0..half_width { given[n][k] = row[k] }
    walking[n] = masks.bitmask_x16(k => row[k] != 0)
  }

  for n in 0..walking.size {
    is_walking = walking[n] & resized_lanes != 0
    walking[count] = u16(n)
    count += Int(is_walking)
  }

  for k in 0..half_width { @reads_left[k] += reads[k] }
  count
}

inline fn look_for_small_page(
  edit bank: Bank<lane_count>,
  address: u64,
  asking: LaneSet,
  edit row: Row,
) {
  page = prefix(address, 1)
  tag = u32(page >> implied_bits)
  var had = bank.exchange(bank.slot(page), tag, k => has_lane(asking, k))
  if bank.is_wide() {
    bank.exchange_high(bank.slot(page), u32.wrap(page), k => has_lane(asking, k), edit had)
  }

  for k in 0..lane_count {
    row[k] = if has_lane(asking, k) & (had[k] == tag) { 0 } else { row[k] }
  }
}

inline fn look_for_page(
  edit bank: Bank<lane_count>,
  address: u64,
  level: Level,
  asking: LaneSet,
  edit row: Row,
) {
  page = prefix(address, level)
  had = bank.exchange(bank.slot(page), u32(page), k => has_lane(asking, k))
  for k in 0..lane_count {
    row[k] = if has_lane(asking, k) & (had[k] == u32(page)) { 0 } else { row[k] }
  }
}

// A lane asks about an entry if it still has to read the table below. A hit skips the entry and all
// above it, and the host's walks for their tables and for the one below.
inline fn look_for_table(
  edit bank: Bank<lane_count>,
  address: u64,
  level: Level,
  enabled: Row,
  edit row: Row,
) {
  require level > 1

  entry = prefix(address, level)
  wanted = marks.read(level - 1, top_level)
  skipped = marks.down_to(guest_part, level) | marks.parts_from(level - 1)
  had = bank.exchange(bank.slot(entry), u32(entry), k => row[k] & (enabled[k] & wanted) != 0)
  for k in 0..lane_count {
    is_hit = (row[k] & (enabled[k] & wanted) != 0) & (had[k] == u32(entry))
    row[k] = if is_hit { row[k] & ~skipped } else { row[k] }
  }
}

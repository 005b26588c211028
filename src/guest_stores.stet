// The two stores that go by guest-virtual addresses: the TLB and the guest's walk cache.
import cpu/simd512
import ./bank { Bank }
import ./lanes { Lane, Row, lane_count }
import ./marks { Marks, guest_part }
import ./paging { Level, prefix }
import ./store { SlotCount }

// The bits above these only repeat the highest.
const address_bits: u64 = (1 << 48) - 1

// A page's 36-bit number fits in a tag if its slot already tells this many of the bits.
const implied_bits = 5

pub type Tlb {
  small: Bank<lane_count>,
  large: Bank<lane_count>,
  huge: Bank<lane_count>,
  tag_shift: Int,
  levels_used: Marks,
} where 0 <= tag_shift <= implied_bits

// `possible` has the marks of every class.
pub fn Tlb.new(slots: SlotCount, possible: [Row]) -> Tlb {
  var levels_used: Marks = 0
  for row in possible {
    for lane_marks in row { levels_used |= lane_marks }
  }

  is_wide = slots < 1 << implied_bits
  Tlb {
    small: Bank(slots, is_wide),
    large: Bank(slots),
    huge: Bank(slots),
    tag_shift: if is_wide { 0 } else { implied_bits },
    levels_used,
  }
}

// Starts each access's marks from those of its class.
pub simd fn Tlb.run(
  edit self,
  addresses: [u64],
  classes: [u32],
  possible: [Row],
  edit rows: [Row],
) {
  require classes.size == addresses.size, rows.size == addresses.size

  simd512.enable()
  has_large = @levels_used & (marks.kept_by_tlb(2) | marks.kept_by_tlb(3)) != 0
  for n in 0..addresses.size {
    address = addresses[n] & address_bits
    var row = possible[Int(classes[n])]
    page = prefix(address, 1)
    @small.look_wide(
      @small.slot(page),
      page >> @tag_shift,
      (_, found) => found & marks.kept_by_tlb(1) != 0,
      Marks.max_value(),
      edit row,
    )
    if has_large {
      look_for_page(edit @large, address, 2, edit row)
      look_for_page(edit @huge, address, 3, edit row)
    }

    rows[n] = row
  }
}

inline fn look_for_page(edit bank: Bank<lane_count>, address: u64, level: Level, edit row: Row) {
  page = prefix(address, level)
  is_kept = marks.kept_by_tlb(level)
  bank.look(
    bank.slot(page),
    u32(page),
    (_, found) => found & is_kept != 0,
    Marks.max_value(),
    edit row,
  )
}

pub type GuestWalkCache {
  level2: Bank<lane_count>,
  level3: Bank<lane_count>,
  level4: Bank<lane_count>,
  enabled: Row,
  pub readonly reads_left: [Int; lane_count] = [0; lane_count],  // before the host's stores
}

pub fn GuestWalkCache.new(slots: SlotCount, all_lanes: [Lane]) -> GuestWalkCache {
  GuestWalkCache {
    level2: Bank(slots),
    level3: Bank(slots),
    level4: Bank(slots),
    enabled: lanes.those_with(all_lanes, lane => lane.shortcuts.guest_walk > 0),
  }
}

pub simd fn GuestWalkCache.run(edit self, addresses: [u64], edit rows: [Row]) {
  require rows.size == addresses.size <= lanes.most_accesses

  simd512.enable()
  var reads = [u32(0); lane_count]
  enabled = @enabled
  for n in 0..addresses.size {
    address = addresses[n] & address_bits
    var row = rows[n]
    for k in 0..lane_count { row[k] &= marks.all_reads }
    look_for_table(edit @level2, address, 2, enabled, edit row)
    look_for_table(edit @level3, address, 3, enabled, edit row)
    look_for_table(edit @level4, address, 4, enabled, edit row)
    for k in 0..lane_count { reads[k] +%= u32(row[k].count_ones()) }
    rows[n] = row
  }

  for k in 0..lane_count { @reads_left[k] += reads[k] }
}

// A lane asks about an entry if it still has to read the table below. A hit skips the entry and all
// above it, and the host's walks for their tables and for the one below.
inline fn look_for_table(
  edit bank: Bank<lane_count>,
  address: u64,
  level: Level,
  enabled: Row,
  edit row: Row,
) {
  require level > 1

  below = level - 1
  entry = prefix(address, level)
  skipped = marks.down_to(guest_part, level) | marks.parts_from(below)
  wanted = marks.read(below, paging.top_level)
  bank.look(
    bank.slot(entry),
    u32(entry),
    (k, found) => found & enabled[k] & wanted != 0,
    skipped,
    edit row,
  )
}

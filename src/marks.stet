// The reads of one two-dimensional walk, as a bit for each of the 24 that it might make. A walk
// starts with all the reads that it needs, and each hit in a store clears those that it skips.
//
// There are four bits, from level 1 up, for each of these:
//
//   bits 0 to 3    the host's walk for the data
//   bits 4 to 19   the host's walks for the guest's tables, from level 1 up
//   bits 20 to 23  the guest's own walk
import ./paging { Level }
import ./reads { Purpose }

pub type Marks = u32

pub const mark_count = 24

// One of the six walks above. That for the guest's table of some level has the level's number.
pub type Part = Int where 0 <= it <= 5

pub const data_part = 0
pub const guest_part = 5

pub inline fn read(part: Part, level: Level) -> Marks { u32(1) << (4 * part + level - 1) }

// The reads of a walk that starts at the root and ends at this level.
pub inline fn down_to(part: Part, level: Level) -> Marks {
  (u32(16) << (4 * part)) - read(part, level)
}

// One walk's four bits.
pub spec fn of_part(found: Marks, part: Part) -> u32 { (found >> (4 * part)) & 15 }

pub proof fn parts_tell_all(found: Marks, other: Marks) {
  claim if max(found, other) < 1 << 24
      and every part in 0..=5 { of_part(found, part) == of_part(other, part) } {
    found == other
  } by bits
}

// Those of a walk that starts at the root and ends at this level, if it's made at all.
pub spec fn ending_at(level: Level?) -> u32 {
  last = level else return 0
  match last {
    1 => 0b1111
    2 => 0b1110
    3 => 0b1100
    else => 0b1000
  }
}

pub fn with_walk(found: Marks, part: Part, level: Level) -> Marks {
  claim if found < 1 << 24 { result < 1 << 24 } by bits
  claim if of_part(found, part) == 0 { of_part(result, part) == ending_at(level) }

  claim every other in 0..=guest_part {
    other == part or of_part(result, other) == of_part(found, other)
  } by bits

  found | down_to(part, level)
}

// All of the host's reads for the guest's tables of this level and above.
pub inline fn parts_from(level: Level) -> Marks { read(guest_part, 1) - read(level, 1) }

// The host's read of this level, in each of its five walks.
pub inline fn host_reads(level: Level) -> Marks { 0x1_1111 * read(data_part, level) }

pub spec fn has_mark(found: Marks, bit: Int) -> Bool { 0 <= bit < 32 and (found >> bit) & 1 != 0 }

// How many marks there are below this bit.
pub spec fn count_below(found: Marks, bit: Int) -> Int {
  claim 0 <= result <= max(bit, 0)
  claim if found == 0 { result == 0 }

  if bit <= 0 { 0 } else { count_below(found, bit - 1) + Int(has_mark(found, bit - 1)) }
}

pub spec fn read_count(found: Marks) -> Int {
  opaque

  claim 0 <= result <= 32
  claim if found == 0 { result == 0 }

  count_below(found, 32)
}

// How many reads one of the six walks makes.
pub spec fn reads_in(found: Marks, part: Part) -> Int { of_part(found, part).count_ones() }

pub proof fn parts_add_up(found: Marks) {
  require found < 1 << mark_count
  claim read_count(found) == count_below(found, mark_count)
  claim read_count(found & 0xf0_0000) == reads_in(found, guest_part)
  claim read_count(found)
    == reads_in(found, 0)
      + reads_in(found, 1)
      + reads_in(found, 2)
      + reads_in(found, 3)
      + reads_in(found, 4)
      + reads_in(found, 5)

  counts_ones(found & 0xf0_0000)
}

// It has no read that `full` doesn't have.
pub spec fn is_within(found: Marks, full: Marks) -> Bool { found & ~full == 0 }

pub proof fn fewer_reads(found: Marks, full: Marks) {
  require is_within(found, full)
  claim read_count(found) <= read_count(full)
}

// Adds the reads to a 32-bit count. Callers prove that it can't wrap, so vector code needs no test.
pub inline fn add_reads(count: u32, found: Marks) -> u32 {
  proved require count + 32 <= u32.max_value()
  claim result == count + read_count(found)

  count +% u32(found.count_ones())
}

// The same, for each lane of a row.
pub inline fn add_row<n>(edit counts: [u32; n], row: [Marks; n]) {
  proved require every count in counts { count + 32 <= u32.max_value() }
  claim every k in 0..n { counts[k] == (old counts)[k] + read_count(row[k]) }

  for k in 0..n { counts[k] = add_reads(counts[k], row[k]) }
}

pub proof fn counts_ones(found: Marks) { claim found.count_ones() == read_count(found) }

pub table purpose(part: Part) -> Purpose {
  0     => :find_data
  1..=4 => :find_table
  else  => :guest_entry
}

// Which read a bit stands for.
pub fn read_at(bit: Int) -> (Purpose, Level) {
  require 0 <= bit < mark_count

  (purpose(bit / 4), bit % 4 + 1)
}

expect down_to(guest_part, 1) == 0xf0_0000 and down_to(1, 3) == 0xc0 and read(data_part, 2) == 2

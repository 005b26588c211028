// Counts of memory reads, by the level of the table that was read.
import ./paging { Level }

// Why a table was read. The host's are read to find each guest table, and again to find the data.
pub table Purpose | label: Str {
  guest_entry     | "guest"
  find_table      | "host, finding a guest table"
  find_data       | "host, finding the data"
}

pub type Reads { pub readonly by_level: [Int; 12], pub readonly total: Int }
  claim @total == @by_level.sum()

pub fn Reads.new() -> Reads {
  claim result.total == 0

  Reads { by_level: [0; 12], total: 0 }
}

// The position in by_level, which lists each purpose's levels from the root down.
pub fn position(purpose: Purpose, level: Level) -> Int { 4 * Int(purpose) + (4 - level) }

pub spec fn Reads.of(self, purpose: Purpose, level: Level) -> Int {
  @by_level[position(purpose, level)]
}

pub inline fn Reads.add(edit self, purpose: Purpose, level: Level, count: Int) {
  claim @total == old @total + count
  claim every other: Purpose {
    every other_level: Level {
      @of(other, other_level)
        == (old self).of(other, other_level)
          + if other == purpose and other_level == level { count } else { 0 }
    }
  }

  @by_level[position(purpose, level)] += count
  @total += count
}

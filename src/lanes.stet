// The report's experiments run side by side, one in each lane of a vector.
//
// Sixteen lanes are enough. A lane's reads are also counted before the host's two stores are tried,
// and before any store is, which gives the experiments that don't use those.
import ./findings { Sizes }
import ./marks { Marks, is_within }
import ./paging { PageSize }
import ./shortcuts { Shortcuts }
import ./tree { Sizing }

pub const lane_count = 16

// One access's marks in every lane.
pub type Row = [Marks; lane_count]

// The lanes that have the pages as given fit in half a row.
pub const half_width = 8

pub type Half = [Marks; half_width]

// No row has a read that it didn't have before.
pub spec fn are_within(rows: [Half], before: [Half]) -> Bool {
  rows.size == before.size and every n, row in rows {
    every k in 0..half_width { is_within(row[k], before[n][k]) }
  }
}

// A bit for each lane.
pub type LaneSet = u16

pub inline fn has_lane(set: LaneSet, lane: Int) -> Bool {
  require 0 <= lane < lane_count

  (set >> lane) & 1 != 0
}

// With no more than this many accesses at a time, a lane's count of reads fits in 32 bits, and a
// count of accesses in 16.
pub const most_accesses = 65_535

pub data Lane { guest: Sizing, host: Sizing, shortcuts: Shortcuts }

// The lanes below this have the pages as given, and the first of them has every shortcut.
pub const first_resized = 7
pub const helped_lane = 0
pub const resized_lanes: LaneSet = 0x1_0000 - (1 << first_resized)

pub spec fn are_lanes(all: [Lane]) -> Bool {
  all.size == lane_count
    and every k in 0..first_resized { all[k].guest is :given and all[k].host is :given }
}

pub fn all_lanes(all: Shortcuts) -> List<Lane> {
  claim are_lanes(result)

  mixes = [
    all,
    Shortcuts { ..all, tlb: 0 },
    Shortcuts { ..all, guest_walk: 0 },
    Shortcuts { ..all, nested_tlb: 0 },
    Shortcuts { ..all, host_walk: 0 },
    Shortcuts { nested_tlb: all.nested_tlb },
    Shortcuts { host_walk: all.host_walk },
  ]
  mixes.map(shortcuts => Lane { guest: :given, host: :given, shortcuts })
    + all_sizes().map(sizes => Lane {
      guest: Sizing.up_to(sizes.guest),
      host: Sizing.up_to(sizes.host),
      shortcuts: all,
    })
}

// A row with all bits set in the lanes that pass a test.
pub fn those_with(all: [Lane], is_chosen: fn(Lane) -> Bool) -> Row {
  var row = [Marks(0); lane_count]
  for k, lane in all {
    if is_chosen(lane) { row[k] = Marks.max_value() }
  }

  row
}

// The same, for just the given lanes.
pub fn given_lanes_with(all: [Lane], is_chosen: fn(Lane) -> Bool) -> Half {
  row = those_with(all[..first_resized], is_chosen)
  var half = [Marks(0); half_width]
  half.copy_from(row[..half_width])
  half
}

// The page sizes of the lanes from `first_resized` on.
pub fn all_sizes() -> List<Sizes> {
  claim result.size == lane_count - first_resized

  PageSize.all.flat_map(guest => PageSize.all.map(host => Sizes { guest, host }))
}

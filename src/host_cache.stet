// The host's walk cache, for many experiments at once.
//
// A machine of a few gigabytes has so few entries of levels 3 and 4 that they soon all stay in the
// cache. It's then *settled*: asking about them would always hit, and would change nothing.
import ./bank { Bank, Key, no_tag }
import ./lanes { Lane }
import ./machine { Machine }
import ./marks { Marks, Part }
import ./paging { Level }
import ./store { SlotCount }
import ./tree { Landing }
import ./walks { Gigabytes }

pub type HostWalkCache<n> { pub level2: Bank<n>, level3: Bank<n>, level4: Bank<n> }

pub spec fn HostWalkCache.bank(self, level: Level) -> Bank<n> {
  if level == 2 { @level2 } else if level == 3 { @level3 } else { @level4 }
}

pub spec fn HostWalkCache.key(self, page: u64, level: Level) -> Key {
  Key { slot: @bank(level).slot(prefix_of(page, level)), tag: u32.wrap(prefix_of(page, level)) }
}

// A tag is its entry's whole prefix, so no two entries share a key, and none matches an empty slot.
pub proof fn tables_have_their_own_keys(page: u64, level: Level) {
  require level > 1, page < 1 << 36
  claim u32.wrap(prefix_of(page, level)) == prefix_of(page, level) < no_tag
}

pub fn HostWalkCache.new<n>(slots: SlotCount) -> HostWalkCache<n> {
  claim every level in 2..=4 {
    result.bank(level).is_empty() and result.bank(level).size() == max(slots, 1)
  }

  HostWalkCache { level2: Bank(slots), level3: Bank(slots), level4: Bank(slots) }
}

// The prefix of a guest-physical page's addresses at some level.
pub inline fn prefix_of(page: u64, level: Level) -> u64 { page >> (9 * (level - 1)) }

// Of the lanes that are `taking_part`, those ask that still have to read the table below the entry.
pub inline fn HostWalkCache.look(
  edit self,
  page: u64,
  part: Part,
  level: Level,
  taking_part: [Marks; n],
  edit row: [Marks; n],
) {
  require level > 1
  claim (old self).bank(level).explains(old row, row, @key(page, level))
  claim every other in 2..=4 {
    if other == level {
      @bank(level).only_gained((old self).bank(level), @key(page, level))
    } else {
      @bank(other) == (old self).bank(other)
    }
  }

  edit bank = if level == 2 { @level2 } else if level == 3 { @level3 } else { @level4 }
  entry = prefix_of(page, level)
  wanted = marks.read(part, level - 1)
  had = bank.exchange(
    bank.slot(entry),
    u32.wrap(entry),
    k => row[k] & (taking_part[k] & wanted) != 0,
  )
  for k in 0..n {
    is_hit = (row[k] & (taking_part[k] & wanted) != 0) & (had[k] == u32.wrap(entry))
    row[k] = if is_hit { row[k] & ~marks.down_to(part, level) } else { row[k] }
  }
}

// Whether every walk in this gigabyte that ends at this level would hit, at level 3 or else at 4.
pub fn HostWalkCache.is_settled(self, lane: Int, gigabyte: u64, last_level: Level) -> Bool {
  match last_level {
    1 | 2 => @level3.holds(gigabyte, lane)
    3 => @level4.holds(gigabyte >> 9, lane)
    else => true
  }
}

// What's left of one lane's marks once it has hit at levels 3 and 4, if `taking_part` is all ones.
pub inline fn after_settled_hits(found: Marks, taking_part: Marks) -> Marks {
  found & ~((found & taking_part & (marks.host_reads(2) | marks.host_reads(3))) <<% 1)
}

// Whether `test` passes for each gigabyte that a lane's host walks may go to, given those of the
// data. It gets the gigabyte's number, and the Landing of its first address.
pub fn every_gigabyte(
  machine: Machine,
  lane: Lane,
  of_data: Gigabytes,
  test: fn(u64, Landing) -> Bool,
) -> Bool {
  if not machine.can_try(lane.guest, lane.host) { return true }
  last_home = machine.homes[(machine.guest_counts[Int(lane.guest)] else 1) - 1]
  if of_data & walks.beyond != 0 or prefix_of(last_home.page, 3) >= 63 { return false }
  for number in 0..63 {
    gigabyte = u64(number)
    has_tables = prefix_of(machine.homes[0].page, 3) <= gigabyte <= prefix_of(last_home.page, 3)
    if not has_tables and (of_data >> number) & 1 == 0 { continue }
    position = machine.host.walk(gigabyte << 30).0
    if not test(gigabyte, Landing.of_code(machine.landing_at[position])) { return false }
  }

  true
}

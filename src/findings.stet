// What a trace was found to cost, which is all that the report needs.
import ./destinations { guest_destination, outcome_of, destination_of }
import ./mappings { Mapping }
import ./paging { Access, Level, PageSize }
import ./reads { Purpose, Reads }
import ./shortcuts { Shortcuts }

pub data Findings {
  shortcuts: Shortcuts,
  accesses_by_group: [Int; group_count],
  plain: Breakdown,   // the pages as given, with no shortcuts
  helped: Breakdown,  // the pages as given, with all of them
  mixes: List<(Shortcuts, Int)>,
  given_tables: Int,
  resized: List<(Sizes, LayoutCost)>,  // from the smallest pages up
  left_out: List<Text>,                // each size that couldn't be tried, with the reason
}

pub fn Findings.access_count(self) -> Int { @accesses_by_group.sum() }

// The ranking of shortcuts repeats the totals of the tables by level and by page size. And in those
// tables, no count is higher with shortcuts than without.
pub spec fn Findings.is_consistent(self) -> Bool {
  @helped.is_within(@plain) and every (mix, reads) in @mixes {
    if mix == Shortcuts {} {
      reads == @plain.reads.total
    } else {
      mix != @shortcuts or reads == @helped.reads.total
    }
  }
}

// In both rankings, no row has more reads with shortcuts than without.
pub spec fn Findings.shortcuts_add_no_reads(self) -> Bool {
  (every (_, reads) in @mixes { reads <= @plain.reads.total })
    and every (_, cost) in @resized { cost.using <= cost.without }
}

// Each of these accesses is counted once, in the group that the mappings put it in.
pub spec fn Findings.counts(self, guest: [Mapping], host: [Mapping], accesses: [Access]) -> Bool {
  @accesses_by_group.sum() == accesses.size and every group: Group {
    @accesses_by_group[group.position()]
      == accesses.count(access => is_group_of(group, guest, host, access))
  }
}

pub data Sizes { guest: PageSize, host: PageSize }

// How many tables both layers have, and the reads with no shortcuts and with all of them.
pub data LayoutCost { tables: Int, without: Int, using: Int }

// Each access belongs to exactly one group.
pub type Group = pages(guest: PageSize, host: PageSize) | guest_faults | host_faults

pub const group_count = 11

// The group that the mappings put an access in. A success goes by the size of each layer's page.
pub spec fn is_group_of(group: Group, guest: [Mapping], host: [Mapping], access: Access) -> Bool {
  match outcome_of(guest, host, access) {
    :guest_fault(_) => group is :guest_faults
    :host_fault(_, _) => group is :host_faults
    :reached(_) => group is :pages(guest_page, host_page)
      and guest_destination(guest, access.address) is some(in_guest)
      and in_guest.level == guest_page.level
      and destination_of(host, in_guest.address) is some(in_host)
      and in_host.level == host_page.level
  }
}

pub fn Group.position(self) -> Int {
  match self {
    :pages(guest, host) => 3 * Int(guest) + Int(host)
    :guest_faults => 9
    :host_faults => 10
  }
}

pub fn all_groups() -> List<Group> {
  PageSize.all.flat_map(guest => PageSize.all.map(host => Group.pages(guest, host)))
    + [:guest_faults, :host_faults]
}

// The same reads, sorted in two ways.
pub type Breakdown { pub readonly reads: Reads, pub readonly by_group: [Int; group_count] }
  claim @by_group.sum() == @reads.total

pub spec fn Breakdown.is_within(self, other: Breakdown) -> Bool {
  @reads.total <= other.reads.total
    and (every at, count in @reads.by_level { 0 <= count <= other.reads.by_level[at] })
    and every at, count in @by_group { 0 <= count <= other.by_group[at] }
}

pub fn Breakdown.new(reads: Reads, by_group: [Int; group_count]) -> Breakdown {
  proved require by_group.sum() == reads.total

  Breakdown { reads, by_group }
}

pub fn Breakdown.empty() -> Breakdown { Breakdown(Reads.new(), [0; group_count]) }

pub fn Breakdown.add(edit self, group: Group, purpose: Purpose, level: Level, count: Int) {
  claim @reads.total == old @reads.total + count

  @reads.add(purpose, level, count)
  @by_group[group.position()] += count
}

test "each group has a position of its own" {
  expect all_groups().map(group => group.position()) == List.filled_by(group_count, at => at)
}

// Turns the tally's counts for each class into the report's counts by group and by level.
import ./classes { Classes, Start, full_walk }
import ./findings { Breakdown, Group, group_count }
import ./lanes { helped_lane, lane_count }
import ./marks { Marks, count_below, has_mark, mark_count, read_count }
import ./tally { Seen, Tally, times_marked }

pub spec fn count_in_group(seen: [Seen], groups: [Group], position: Int) -> Int {
  seen.count(access => groups.get(Int(access.class))?.position() == position)
}

// Each access is counted once, in its class's group.
pub fn accesses_by_group(all_classes: Classes, tally: Tally) -> [Int; group_count] {
  require tally.class_count() == all_classes.groups.size
  claim result.sum() == tally.seen.size
  claim every at in 0..group_count {
    result[at] == count_in_group(tally.seen, all_classes.groups, at)
  }

  groups = all_classes.groups
  var counts = [0; group_count]
  for class, group in groups {
    invariant counts.sum() == tally.seen.count(access => access.class < class)
    invariant every at in 0..group_count {
      counts[at] == count_in_group(tally.seen, groups[..class], at)
    }

    counts[group.position()] += tally.accesses(class)
    proof one_more_class(tally.seen, groups, class)
  }

  counts
}

proof fn one_more_class(seen: [Seen], groups: [Group], class: Int) {
  spec of_class = seen.count(access => access.class == class)

  require 0 <= class < groups.size

  claim seen.count(access => access.class < class + 1)
    == seen.count(access => access.class < class) + of_class
  claim every at in 0..group_count {
    count_in_group(seen, groups[..class + 1], at)
      == count_in_group(seen, groups[..class], at)
        + if groups[class].position() == at { of_class } else { 0 }
  }
}

pub spec fn full_reads(seen: [Seen], starts: [Start], lane: Int) -> Int {
  seen.sum(access => read_count(full_walk(starts, access.class, lane)))
}

// The reads that a lane would make with no shortcuts.
pub fn unhelped_reads(starts: [Start], tally: Tally, lane: Int) -> Int {
  require 0 <= lane < lane_count
  claim result == full_reads(tally.seen, starts, lane)

  var total = 0
  for class, start in starts {
    total += tally.accesses(class) * start.marks[lane].count_ones()
    proof marks.counts_ones(start.marks[lane])
    proof one_more_start(tally.seen, starts, class, lane)
  }

  total
}

proof fn one_more_start(seen: [Seen], starts: [Start], class: Int, lane: Int) {
  require 0 <= class < starts.size, 0 <= lane < lane_count
  claim full_reads(seen, starts[..class + 1], lane)
    == full_reads(seen, starts[..class], lane)
      + seen.count(access => access.class == class) * read_count(starts[class].marks[lane])
}

// The pages as given, with no shortcuts and with all of them.
pub data Breakdowns { plain: Breakdown, helped: Breakdown }

// The reads that an access makes with no shortcuts, and those of them that it makes with all.
spec fn made(access: Seen, full: Marks, is_helped: Bool) -> Marks {
  if is_helped { full & access.row[helped_lane] } else { full }
}

// The reads of the accesses whose classes have these starts.
pub spec fn total_made(seen: [Seen], starts: [Start], is_helped: Bool) -> Int {
  seen.sum(
    access => count_below(
      made(access, full_walk(starts, access.class, helped_lane), is_helped),
      mark_count,
    )
  )
}

pub fn Breakdowns.new(all_classes: Classes, tally: Tally) -> Breakdowns {
  claim result.helped.is_within(result.plain)
  claim result.plain.reads.total == total_made(tally.seen, all_classes.starts, false)
  claim result.helped.reads.total == total_made(tally.seen, all_classes.starts, true)

  starts = all_classes.starts
  var found = Breakdowns { plain: Breakdown.empty(), helped: Breakdown.empty() }
  for class, start in starts {
    invariant found.plain.reads.total == total_made(tally.seen, starts[..class], false)
    invariant found.helped.reads.total == total_made(tally.seen, starts[..class], true)

    found.add_class(tally, class, all_classes.groups[class], start.marks[helped_lane])
  }

  found
}

// The reads of one class's accesses, below this bit of their marks.
spec fn class_made(seen: [Seen], class: Int, full: Marks, is_helped: Bool, bit: Int) -> Int {
  seen.sum(access => if access.class == class {
    count_below(made(access, full, is_helped), bit)
  } else {
    0
  })
}

fn Breakdowns.add_class(edit self, tally: Tally, class: Int, group: Group, full: Marks) {
  proved require @helped.is_within(@plain)
  claim @helped.is_within(@plain)
  claim @plain.reads.total
    == old @plain.reads.total + class_made(tally.seen, class, full, false, mark_count)
  claim @helped.reads.total
    == old @helped.reads.total + class_made(tally.seen, class, full, true, mark_count)

  accesses = tally.accesses(class)
  if accesses == 0 { return }
  for bit in 0..mark_count {
    invariant @helped.is_within(@plain)
    invariant @helped.reads.total
      == old @helped.reads.total + class_made(tally.seen, class, full, true, bit)

    proof bit_is_added(tally.seen, class, full, bit)
    if (full >> bit) & 1 == 0 { continue }
    (purpose, level) = marks.read_at(bit)
    @plain.add(group, purpose, level, accesses)
    @helped.add(group, purpose, level, tally.count(class, bit))
  }
}

proof fn bit_is_added(seen: [Seen], class: Int, full: Marks, bit: Int) {
  spec accesses = seen.count(access => access.class == class)

  require 0 <= bit < mark_count

  claim times_marked(seen, class, bit) <= accesses
  claim class_made(seen, class, full, false, bit + 1)
    == class_made(seen, class, full, false, bit) + if has_mark(full, bit) { accesses } else { 0 }
  claim class_made(seen, class, full, true, bit + 1)
    == class_made(seen, class, full, true, bit)
      + if has_mark(full, bit) { times_marked(seen, class, bit) } else { 0 }

  last = seen.last() else return
  bit_is_added(seen[..seen.size - 1], class, full, bit)
  row = last.row[helped_lane]
  prove has_mark(full & row, bit) == (has_mark(full, bit) and has_mark(row, bit)) by bits
}

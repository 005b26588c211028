// Counts the accesses of each class, and the reads that are left in the given lanes.
import cpu/simd512
import ./lanes { Half, half_width, helped_lane, most_accesses }
import ./marks { Marks, has_mark, read_count }

// No read has this bit, so setting it for every access counts them.
const access_bit = 31

// Accesses in a row use different copies of their class's counts, so as not to wait for each other.
const copies = 4

// One access, and the marks that it was left with.
pub data Seen { class: u32, row: Half }

// The 16-bit counts never hold more than `recent_accesses`, so they can't wrap.
pub type Tally {
  pub readonly reads: [Int; half_width] = [0; half_width],
  pub readonly seen: ProofOnly<List<Seen>> = proof_only([]),
  totals: List<[Int; 32]>,  // by class: how often the helped lane had each bit of its marks
  recent: List<[u16; 32]>,  // more of the same, by class and copy
  recent_accesses: Int = 0,
}
  claim @recent.size == copies * @totals.size and 0 <= @recent_accesses <= most_accesses
  claim all_at_most(@recent, @recent_accesses) and are_counts_of(@totals, @recent, @seen)
  claim every access in @seen { access.class < @totals.size }
  claim every k in 0..half_width { @reads[k] == reads_left(@seen, k) }

pub fn Tally.class_count(self) -> Int { @totals.size }

pub spec fn reads_left(seen: [Seen], lane: Int) -> Int {
  seen.sum(access => read_count(access.row.get(lane) else 0))
}

// How many accesses of this class had this bit in the helped lane.
pub spec fn times_marked(seen: [Seen], class: Int, bit: Int) -> Int {
  seen.count(access => is_counted(access, class, bit))
}

pub spec fn is_counted(access: Seen, class: Int, bit: Int) -> Bool {
  access.class == class and (bit == access_bit or has_mark(access.row[helped_lane], bit))
}

spec fn all_at_most(recent: [[u16; 32]], limit: Int) -> Bool {
  every counts in recent {
    every bit in 0..32 { counts[bit] <= counts[access_bit] <= limit }
  }
}

spec fn are_counts_of(totals: [[Int; 32]], recent: [[u16; 32]], seen: [Seen]) -> Bool {
  recent.size == copies * totals.size and every class in 0..totals.size {
    every bit in 0..32 {
      count_in(totals, recent, class, bit) == times_marked(seen, class, bit)
    }
  }
}

spec fn count_in(totals: [[Int; 32]], recent: [[u16; 32]], class: Int, bit: Int) -> Int {
  require 0 <= class < totals.size, recent.size == copies * totals.size, 0 <= bit < 32

  first = copies * class
  totals[class][bit]
    + recent[first][bit]
    + recent[first + 1][bit]
    + recent[first + 2][bit]
    + recent[first + 3][bit]
}

pub fn Tally.new(class_count: Size) -> Tally {
  claim result.seen == [] and result.class_count() == class_count

  Tally {
    totals: List.filled(class_count, [0; 32]),
    recent: List.filled(copies * class_count, [u16(0); 32]),
  }
}

// Counts each of the accesses once.
pub simd fn Tally.add(edit self, classes: [u32], rows: [Half]) {
  require rows.size == classes.size <= most_accesses
  claim (old @seen).is_prefix_of(@seen) and @seen.size == old @seen.size + rows.size
  claim every n, row in rows { @seen[old @seen.size + n] == Seen { class: classes[n], row } }
  claim @class_count() == (old self).class_count()

  simd512.enable()
  if @recent_accesses + rows.size > most_accesses { @flush() }
  spec earlier = @seen
  var reads = [u32(0); half_width]
  for n, row in rows {
    invariant earlier.is_prefix_of(@seen) and @seen.size == earlier.size + n

    invariant all_at_most(@recent, @recent_accesses + n) and are_counts_of(@totals, @recent, @seen)
    invariant every k in 0..half_width {
      reads[k] <= 32 * n and @reads[k] + reads[k] == reads_left(@seen, k)
    }

    marks.add_row(edit reads, row)
    add_marks(edit @recent[copies * Int(classes[n]) + n % copies], row[helped_lane])
    @seen = proof_only(@seen + [Seen { class: classes[n], row }])
  }

  @recent_accesses += rows.size
  for k in 0..half_width { @reads[k] += reads[k] }
}

spec fn has_added(before: [u16; 32], after: [u16; 32], found: Marks) -> Bool {
  every bit in 0..32 {
    after[bit] == before[bit] + Int(bit == access_bit or has_mark(found, bit))
  }
}

inline fn add_marks(edit place: [u16; 32], found: Marks) {
  proved require every count in place { count < u16.max_value() }
  claim has_added(old place, place, found)

  bits = found | (1 << access_bit)

  var counts = place
  for k in 0..32 {
    counts[k] = if (bits >> k) & 1 != 0 { counts[k] +% 1 } else { counts[k] }
  }

  place = counts
}

fn Tally.flush(edit self) {
  claim @recent_accesses == 0 and @seen == old @seen and @totals.size == old @totals.size

  for at in 0..@recent.size {
    invariant every done in 0..at { @recent[done][access_bit] == 0 }

    if @recent[at][access_bit] == 0 { continue }
    move_counts(edit @recent[at], edit @totals[at / copies])
  }

  @recent_accesses = 0
}

fn move_counts(edit counts: [u16; 32], edit totals: [Int; 32]) {
  claim every bit in 0..32 {
    counts[bit] == 0 and totals[bit] == (old totals)[bit] + (old counts)[bit]
  }

  for bit in 0..32 { totals[bit] += counts[bit] }
  counts = [0; 32]
}

pub fn Tally.accesses(self, class: Int) -> Int {
  claim result == @seen.count(access => access.class == class)

  @count(class, access_bit)
}

// How many of a class's accesses made the read that has this bit, in the helped lane.
pub fn Tally.count(self, class: Int, bit: Int) -> Int {
  claim result == times_marked(@seen, class, bit)

  @totals[class][bit] + @recent.chunk(class, copies).sum(counts => Int(counts[bit]))
}

test "no count is lost when the 16-bit ones fill up" {
  var tally = Tally(2)
  classes = List.filled_by(most_accesses, n => u32(n % copies == 0))
  for _ in 0..5 {
    tally.add(classes, List.filled(most_accesses, [Marks(5); half_width]))
  }

  expect tally.accesses(1) == 5 * 16_384 and tally.accesses(0) == 5 * (most_accesses - 16_384)
  expect tally.count(1, 2) == 5 * 16_384 and tally.count(1, 1) == 0
  expect tally.reads[half_width - 1] == 10 * most_accesses
}

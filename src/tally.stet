// Counts the accesses of each class, and the reads that are left in the given lanes.
import cpu/simd512
import ./lanes { Half, half_width, helped_lane, most_accesses }
import ./marks { Marks }

// No read has this bit, so setting it for every access counts them.
const access_bit = 31

// Accesses in a row use different copies of their class's counts, so as not to wait for each other.
const copies = 4

pub type Tally {
  pub readonly reads: [Int; half_width] = [0; half_width],
  totals: List<[Int; 32]>,  // by class: how often the helped lane had each bit of its marks
  recent: List<[u16; 32]>,  // more of the same, by class and copy
  recent_accesses: Int = 0,
}

pub fn Tally.new(class_count: Size) -> Tally {
  Tally {
    totals: List.filled(class_count, [0; 32]),
    recent: List.filled(copies * class_count, [u16(0); 32]),
  }
}

pub simd fn Tally.add(edit self, classes: [u32], rows: [Half]) {
  require rows.size == classes.size <= most_accesses

  simd512.enable()
  if @recent_accesses + rows.size > most_accesses { @flush() }
  @recent_accesses += rows.size

  var reads = [u32(0); half_width]
  for n, row in rows {
    for k in 0..half_width { reads[k] +%= u32(row[k].count_ones()) }
    bits = row[helped_lane] | (1 << access_bit)
    edit place = @recent[copies * Int(classes[n]) + n % copies]
    var counts = place
    for k in 0..32 {
      counts[k] = if (bits >> k) & 1 != 0 { counts[k] +% 1 } else { counts[k] }
    }

    place = counts
  }

  for k in 0..half_width { @reads[k] += reads[k] }
}

fn Tally.flush(edit self) {
  for at, edit counts in @recent {
    if counts[access_bit] == 0 { continue }
    for k in 0..32 { @totals[at / copies][k] += counts[k] }
    counts = [0; 32]
  }

  @recent_accesses = 0
}

pub fn Tally.accesses(self, class: Int) -> Int { @count(class, access_bit) }

// How many of a class's accesses made one read in the helped lane.
pub fn Tally.helped(self, class: Int, one_read: Marks) -> Int {
  @count(class, one_read.trailing_zeros())
}

fn Tally.count(self, class: Int, bit: Int) -> Int {
  @totals[class][bit] + @recent.chunk(class, copies).sum(counts => Int(counts[bit]))
}

test "no count is lost when the 16-bit ones fill up" {
  var tally = Tally(2)
  classes = List.filled_by(most_accesses, n => u32(n % copies == 0))
  for _ in 0..5 {
    tally.add(classes, List.filled(most_accesses, [Marks(5); half_width]))
  }

  expect tally.accesses(1) == 5 * 16_384 and tally.accesses(0) == 5 * (most_accesses - 16_384)
  expect tally.helped(1, 4) == 5 * 16_384 and tally.helped(1, 2) == 0
  expect tally.reads[half_width - 1] == 10 * most_accesses
}

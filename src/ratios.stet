// Reads per access, in thousandths of a read. It's all done in integers, so that columns add up.

pub fn per_access(reads: Int, accesses: Int) -> Int {
  require reads >= 0, accesses > 0
  claim 2 * (result * accesses - 1000 * reads).abs() <= accesses

  (2000 * reads + accesses) / (2 * accesses)
}

// Rounding each count by itself could leave a column that misses its total. So this rounds the
// running total, and gives each count the step that it added.
pub fn shares(counts: [Int], accesses: Int) -> List<Int> {
  require accesses > 0, every count in counts { count >= 0 }
  claim result.size == counts.size
  claim result.sum() == per_access(counts.sum(), accesses)
  claim every at, count in counts { (result[at] * accesses - 1000 * count).abs() <= accesses }

  var steps = List<Int>(), reads = 0, shown = 0
  for count in counts {
    reads += count
    rounded = per_access(reads, accesses)
    steps.push(rounded - shown)
    shown = rounded
  }

  steps
}

pub fn text(thousandths: Int) -> Text {
  require thousandths >= 0

  "{thousandths / 1000}.{(thousandths % 1000).zero_pad(3)}"
}

// How much of `before` is gone, which is negative if there's more now.
pub fn removed_text(before: Int, after: Int) -> Text {
  if before == 0 { return "-" }
  tenths = (before - after).abs().mul_div(1000, before, :half_even)
    else panic("a walk has at most 24 reads")
  sign = if after > before and tenths > 0 { "-" } else { "" }
  "{sign}{tenths / 10}.{tenths % 10}%"
}

expect removed_text(3, 1) == "66.7%" and removed_text(8, 24) == "-200.0%"
expect removed_text(5, 5) == "0.0%" and removed_text(0, 0) == "-"
expect shares([1, 0, 1, 1], 3) == [333, 0, 334, 333]
expect text(per_access(2, 3)) == "0.667" and text(per_access(481, 20)) == "24.050"

test "a percentage is within half a tenth of exact, and each value has one spelling" (
  reads: u32,
  change: i8,
) {
  (before, after) = (Int(reads) + 128, Int(reads) + 128 + Int(change))
  shown = removed_text(before, after)
  digits = shown.replace(".", "").trim_suffix("%")
  tenths = digits.to_int() else panic("it's a number")
  expect 2 * (tenths * before - 1000 * (before - after)).abs() <= before
  expect shown.starts_with("-") == (tenths < 0)
}

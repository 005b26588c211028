import ./moves { moved }

// The kinds of mistake, in the order that they're reported.
type Rank = unreadable | overlap | bad_move | shared_target

const aliased_target = "0x400000 can't be moved to 0xa00000: shared"
const unmapped_region = "0x800000 can't be moved: not mapped"
const unmapped_target = "0x0 can't be moved to 0x800000: not mapped by the host"
const too_far = "guest-physical addresses lie below 2^48"
const mapped_twice = "0x0 is also mapped by line 1"
const target_missing = "to needs one guest-physical address"
const unaligned_address = "unaligned address: a region starts at a multiple of 2M"
const unaligned_target = "unaligned target: a 2M page starts at a multiple of 2M"

// What's wrong with each line by itself, after `four_lines`. A line with a `region` is also wrong
// if an earlier one has the same.
table Sample   | line: Str                      | region: u64? | rank: Rank?    | problem: Str {
  plain        | "move 0"                       | 0            | none           | ""
  elsewhere    | "move 0 to 600000"             | 0            | none           | ""
  in_place     | "move 200000 to 200000"        | 0x20_0000    | none           | ""
  aliased      | "move 400000 to a00000"        | 0x40_0000    | :shared_target | aliased_target
  unmapped     | "move 800000"                  | 0x80_0000    | :bad_move      | unmapped_region
  no_host      | "move 0 to 800000"             | 0            | :bad_move      | unmapped_target
  odd_start    | "move 1000"                    | none         | :bad_move      | unaligned_address
  odd_both     | "move 1000 to 1000"            | none         | :bad_move      | unaligned_address
  odd_target   | "move 0 to 1000"               | none         | :bad_move      | unaligned_target
  odd_and_far  | "move 800000 to 1000000001000" | none         | :bad_move      | unaligned_target
  far_target   | "move 0 to 1000000000000"      | none         | :bad_move      | too_far
  twice        | "guest 0 0 4K 4K r"            | none         | :overlap       | mapped_twice
  no_target    | "move 0 to"                    | none         | :unreadable    | target_missing
  odd_and_junk | "move 1000 to 2M"              | none         | :unreadable    | unaligned_address
  far_tables   | "tables 1000000000000"         | none         | :unreadable    | too_far
  far_host     | "host 1000000000000 0 4K 4K r" | none         | :unreadable    | too_far
}

const four_lines = """
  guest 0 0 6M 4K rw
  host 0 0 8M 4K rx
  host a00000 a00000 1M 4K rx
  host b00000 a00000 1M 4K rx

  """

fn expect_first_mistake(samples: [Sample]) {
  var mistakes = List<(Rank, Int, Text)>()
  for at, sample in samples {
    if sample.region is some(region)
        and samples[..at].find_where(other => other.region == region) is some(first) {
      problem = "repeated address: 0x{region.hex(1)} is also moved by line {first + 5}"
      mistakes.push((:bad_move, at + 5, problem))
    } else if sample.rank is some(rank) {
      mistakes.push((rank, at + 5, sample.problem))
    }
  }

  text = four_lines + samples.map(sample => sample.line).join("\n")
  if mistakes.min_by(mistake => (Int(mistake.0), mistake.1)) is some((_, number, problem)) {
    expect moved(text) fails BadLine { input: :mappings, number, problem }
  } else {
    _ = moved(text)
  }
}

test "of any three lines' mistakes, the earliest of the first rank is reported" {
  for first in Sample.all {
    for second in Sample.all {
      for third in Sample.all { expect_first_mistake([first, second, third]) }
    }
  }
}

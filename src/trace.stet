// Reads a trace, which has one access on each line: r, w or x, and then a guest-virtual address.
import ./paging { Access, Kind }
import ./syntax { BadLine }

// Returns none for a line that's blank, or is only a comment.
pub fn parse_line(line: [u8], number: Int) -> Access? fails BadLine {
  claim if syntax.has_text_after_return(line) { fails }

  content = syntax.without_comment(line) else fail bad_line(number, syntax.stray_return)
  var words = content.words()
  kind_word = try words.next()
  if kind_word is [letter]
      and Kind.of_letter(letter) is some(kind)
      and words.next() is some(address_word)
      and syntax.parse_address(address_word) is some(address)
      and words.next() is none {
    return Access { kind, address }
  }

  fail bad_line(number, "expected r, w or x, and a hexadecimal address of at most 64 bits")
}

fn bad_line(number: Int, problem: Str) -> BadLine { BadLine { input: :trace, number, problem } }

test "an access is read however it's spaced" (kind: Kind, address: u64) {
  hex = address.hex(1)
  for line in ["{kind.letter} {hex}", "{kind.letter} 0x{hex}", " {kind.letter}\t {hex} # note"] {
    expect parse_line(line, 1) == Access { kind, address }
  }
}

test "a blank line or a comment is no access" {
  expect parse_line(each("", " \t", "# r 1000"), 1) is none
}

test "anything else is refused" {
  line = each("r", "r ", "r 0x", "q 10", "rw 10", "r10", "r 10 20", "r 1g", "r 10000000000000000")
  expect parse_line(line, 7) fails BadLine { number: 7, .. }
}

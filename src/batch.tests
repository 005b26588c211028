import sim
import ./paging { Access, Kind }

fn any_address() -> Text {
  digits = List.filled_by(1 + Sim.below(16), _ => "0123456789abcdefABCDEF".bytes[Sim.below(22)])
  "{sim.one_of(["", "0x", "0x", "0x"])}{digits.utf8_lossy()}"
}

fn any_line() -> Text {
  usual = "{sim.one_of(Kind.all).letter} {any_address()}"
  if Sim.below(12) > 0 { return usual }
  sim.one_of([
    "",
    "\n".repeat(70),
    "#{"r 1 ".repeat(Sim.below(700))}",
    "{usual}\r",
    " {usual} # r 1",
    "w\t0x1",
    "x 0x0000000000000000000f",
    "r 0\n".repeat(20),
  ])
}

// Reads the text a line at a time too, and expects the same accesses or the same mistake.
fn expect_plain_result(text: [u8]) {
  var batch = Batch.new(), expected = List<Access>(), number = 0
  batch.parse("r 1\nw 2\n")
  for line in text.split('\n') {
    number += 1
    found = trace.parse_line(line, number) catch bad {
      expect batch.parse(text) fails BadLine {
        input: :trace,
        number: bad.number,
        problem: bad.problem,
      }

      return
    }

    if found is some(access) { expected.push(access) }
  }

  batch.parse(text)
  expect batch.addresses[..batch.size] == expected.map(access => access.address)
  expect batch.kinds[..batch.size] == expected.map(access => access.kind.bit)
  expect batch.line_count == number - Int(text.is_empty() or text.ends_with("\n"))
}

test "a batch has what its lines have one at a time" (size: u8) {
  expect_plain_result(List.filled_by(2 * Int(size), _ => any_line()).join("\n"))
}

test "a wrong byte anywhere in a line has the same effect as in the plain reader" {
  around = "r 0x7f0000001000\n".repeat(125)
  for line in ["r 0x1", "w 0", "x 0xffffffff80000000", "r 123456789abcdef0", "w 0x123456789"] {
    for at in 0..=line.size {
      for byte in "0fgxX/:@G` #\r\n".bytes + [0, 0x10, 0xb1, 0xe1] {
        expect_plain_result(concat([around, line[..at], [byte], line[at..], "\n", around]))
        expect_plain_result(concat([
          around,
          line[..at],
          [byte],
          line[min(at + 1, line.size)..],
          "\n",
          around,
        ]))
      }
    }
  }
}

test "a line that stops short is refused" {
  around = "r 1\n".repeat(600)
  expect_plain_result("{around}{each("r", "r ", "r 0x", "r\n 1", "r 0\nx1", "r \n0x1")}\n{around}")
}

test "the vector code takes the usual lines itself" {
  usual = "r 0\nw 0xAb\nx ffffffff80000000\nr 0xffffffff80000000\n"
  text = "{" ".repeat(margin)}{usual}".pad_end(stretch_bytes + 2 * margin)
  var ends = LineEnds {}, addresses = [u64(0); width], kinds = [u8(0); width]
  expect ends.split(text) == 4
  expect ends.decode(text, 4, edit addresses, edit kinds) and kinds[..4] == [1, 2, 4, 1]
}

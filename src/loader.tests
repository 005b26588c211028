import system { FakeStdin }
import ./tree { Landing }
import ./worlds { World, layers_of }

fn loaded(text: [u8], max_tables: Int = 9999) -> Loaded? {
  with Stdin = FakeStdin.new(text) { load(Pieces.open(none), max_tables) }
}

// The tables may lie in any order, so this lists what they say.
fn contents(tree: Tree) -> List<(u64, Landing, u64)> {
  var found = List<(u64, Landing, u64)>()
  tree.each_extent(extent => {
    if extent.landing.largest == 0 { return }
    for page in [u64(0), 1, 2, 3, 510, 511] {
      found.push((extent.first, extent.landing, tree.walk(extent.first + 4096 * page).1.word))
    }
  })

  found
}

test "however the pieces arrive, the tables are those of the plain reader" (seed: u32) {
  // The comments spread the lines over several pieces.
  lines = World.new(seed, 0).mapping_text().replace("\n", "\n{"#".repeat(2000)}\n")
  text = "{lines}tables 0x3000\n"
  layers = layers_of(text)
  simulate(only: [], () => {
    found = loaded(text) else panic("the file has no mistake")
    expect found.tables_start == 0x3000
    expect contents(found.guest) == contents(try Tree.of(layers.guest, 9999))
    expect contents(found.host) == contents(try Tree.of(layers.host, 9999))
  })
}

test "what's said twice, or needs too many tables, is left to the plain reader" {
  expect loaded("tables 0\ntables 0") is none
  expect loaded("host 1ff000 0 4K 4K r\nhost 0 0 2M 2M r") is none
  expect loaded("guest 1000 0 4K 4K r\nguest 1000 0 4K 4K r") is none
  expect loaded("guest 0 0 4K 4K r", 3) is none and loaded("guest 0 0 4K 4K r", 4) is not none
}

test "a move is left to the plain reader" {
  expect loaded("guest 0 0 2M 4K r\nhost 0 0 4M 4K r\nmove {each("0", "1000")}") is none
}

test "a byte-order mark is only skipped at the start of the file" {
  expect loaded("\u{feff}tables 1000")?.tables_start == 0x1000
  expect loaded("\n\u{feff}tables 1000") is none
}

const usual_lines: List<Text> = [
  "guest 0x7f0000001000 0x5000 4K 4K rw-",
  "host 0 ffffffffff000 4096 4K r # a comment",
  "guest ffffffffffe00000 0x0000000000200000 2M 2M x\r",
]

test "the usual lines are read by the quick code" {
  var parsed = Parsed {}, endings = List<Ending>()
  texts = usual_lines.map(line => "{line}\n".pad_end(reach))
  for at, text in texts {
    expect parse_usual(text, edit endings, edit parsed) == usual_lines[at].size
  }
}

test "a wrong byte anywhere in a line has the same effect as in the plain reader" {
  padding = "\n".repeat(reach)
  for line in usual_lines {
    for at in 0..line.size {
      for byte in "0fgx# \t\r\n".bytes + [0xb0] {
        for kept in [at, at + 1] {
          text = concat([usual_lines[0], "\n", line[..at], [byte], line[kept..], padding])
          expect (some(parse(text)) catch _ { none }) == (some(plain_parse(text)) catch _ { none })
        }
      }
    }
  }
}

fn plain_parse(text: [u8]) -> Parsed {
  var parsed = Parsed {}
  for line in text.split('\n') { parse_any(line, edit parsed) }
  parsed
}

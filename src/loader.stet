// Builds both layers' tables straight from a large mapping file, on all cores, and keeps no list of
// its lines. It only handles a file with no mistakes and no moves. Anything else is left to
// `mapping_file.parse`, which can say what's wrong and where.
import cores
import masks
import ./destinations { all_suit }
import ./mapping_file { Shape, Side }
import ./mappings { Mapping }
import ./pieces { Piece, Pieces }
import ./syntax
import ./tree { Tree }

pub type Loaded {
  pub readonly guest: Tree,
  pub readonly host: Tree,
  pub readonly tables_start: u64? = none,
}
  claim @guest.is_right() and @host.is_right() and all_suit(@guest.mappings, @host.mappings)

fn Loaded.new(max_tables: Int) -> Loaded {
  Loaded { guest: Tree(max_tables), host: Tree(max_tables) }
}

data Doubt {}

// What one piece of the file says.
type Parsed { guest: List<Mapping> = [], host: List<Mapping> = [], tables_starts: List<u64> = [] }
  claim all_suit(@guest, @host)

// Returns none if the file has a mistake or a move, or a layer needs too many tables.
pub fn load(take input: Pieces, max_tables: Int) -> Loaded? {
  cores.fold_stream(
    input,
    next_piece,
    :any_order,
    Loaded(max_tables),
    piece => parse(piece.without_byte_order_mark()),
    Loaded.add,
  ).0 catch Doubt(_) {
    return none
  }
}

fn next_piece(edit input: Pieces) -> Piece? {
  var piece = Piece.new()
  if input.next(edit piece) { piece } else { none }
}

fn Loaded.add(edit self, take parsed: Parsed) fails Doubt {
  claim if succeeds {
    @guest.mappings == old @guest.mappings + parsed.guest
      and @host.mappings == old @host.mappings + parsed.host
  }

  if not @guest.add_all(parsed.guest) or not @host.add_all(parsed.host) {
    self = Loaded(0)  // A tree that has refused a mapping may have part of it.
    fail Doubt {}
  }

  for start in parsed.tables_starts {
    if @tables_start is not none { fail Doubt {} }
    @tables_start = start
  }
}

// The usual line is read a word of bytes at a time, which may go this far past its start.
const reach = 64

// A file has few different endings, such as "4K 4K rw-", so each is only parsed once in a piece.
data Ending { text: [u8], shape: Shape }

const most_endings = 16

simd fn parse(text: [u8]) -> Parsed fails Doubt {
  var parsed = Parsed {}, endings = List<Ending>(), at = 0
  parsed.guest.reserve(text.size / 40)
  while at < text.size {
    if at + reach <= text.size
        and parse_usual(text[at..at + reach], edit endings, edit parsed) is some(size) {
      at += size + 1
    } else {
      end = at + text[at..].find_or_end('\n')
      parse_any(text[at..end], edit parsed)
      at = end + 1
    }
  }

  parsed
}

fn parse_any(line: [u8], edit parsed: Parsed) fails Doubt {
  // Only a move keeps its line's number, and `Loaded.add` is what finds a second tables line.
  found = mapping_file.parse_line(line, line_number: 0, has_tables: false) catch _ { fail Doubt {} }
  match (found else return) {
    :mapping(:guest, mapping) => parsed.guest.push(mapping)
    :mapping(:host, mapping) => parsed.host.push(mapping)
    :tables(start) => parsed.tables_starts.push(start)
    :move(_) | :misplaced_move(_) => fail Doubt {}
  }
}

// Reads a mapping whose first three words each have one space after them, and returns its length.
inline fn parse_usual(text: [u8], edit endings: List<Ending>, edit parsed: Parsed) -> Int? {
  from text
  require text.size == reach

  end = masks.first_set_bit(masks.bitmask_x64(k => text[k] == '\n'))
  side: Side = if text.starts_with("guest ") {
    :guest
  } else if text.starts_with("host ") {
    :host
  } else {
    return none
  }

  var spaces = masks.bitmask_x64(k => text[k] == ' '), gaps = [0; 3]
  for edit gap in gaps {
    gap = masks.first_set_bit(spaces)
    spaces = masks.clear_first_set_bit(spaces)
  }

  if gaps[2] >= end or end == reach { return none }
  first = try address_in(text, gaps[0] + 1, gaps[1])
  target = try address_in(text, gaps[1] + 1, gaps[2])
  shape = try shape_of(text[gaps[2] + 1..end], edit endings)
  mapping = mapping_file.checked_mapping(side, first, target, shape) catch _ { return none }
  if side is :guest { parsed.guest.push(mapping) } else { parsed.host.push(mapping) }
  end
}

inline fn address_in(text: [u8], start: Int, end: Int) -> u64? {
  first = if text.le16(start) == "0x".bytes.le16(0) { start + 2 } else { start }

  // A number of up to eight digits needs no second word, which would start before the text.
  (address, is_valid) =
    syntax.hex_number(try text.be64(first), text.load_be64(max(end - 8, 0)), u64.wrap(end - first))
  if is_valid { address } else { none }
}

inline fn shape_of(text: [u8], edit endings: List<Ending>) -> Shape? {
  from text

  if endings.first_where(ending => ending.text == text) is some(known) { return known.shape }
  content = try syntax.without_comment(text)
  shape = mapping_file.parse_shape(content.words().list()) catch _ { return none }
  if endings.size < most_endings { endings.push(Ending { text, shape }) }
  shape
}

// Reads both sets of mappings from lines such as these, in any order:
//
//   guest 0x400000 0x200000 64K 4K r-x   # from, to, length, page size, permissions
//   host  0x0 0x100000000 1G 2M rwx
//   tables 0x100000                      # where the guest's tables start, in guest-physical memory
//   move 0x600000                        # a region that's to have a fresh 2M page in each layer
//   move 0x800000 to 0xc00000            # one that's only to have a 2M guest page, which leads there
import ./destinations { offset, suits_guest, suits_host }
import ./layers { Layers }
import ./mappings { Layer, Mapping }
import ./paging { Kind, PageSize, Permissions, guest_physical_end, host_physical_end, table_bytes }
import ./regions { RegionStart, Target, region_bytes }
import ./syntax { BadLine, address_text }

// With no target it takes fresh pages. Whether the mappings allow it is judged later.
pub data Move { line_number: Int, start: RegionStart, target: Target? }

// A file as it's written. `moves.make` gives the layers that it stands for.
pub data MappingFile {
  unmoved: Layers,
  moves: List<Move>,  // in the order of their lines, as far as `misplaced_move`

  // The first move with an address that no 2M page could have. It's only reported if the moves
  // before it can be made.
  misplaced_move: BadLine?,
}

pub table Problem  | message: Str {
  stray_return     | syntax.stray_return
  unknown_line     | "expected guest, host, tables or move"
  mapping_shape    | "a mapping needs FROM TO LENGTH PAGE PERMISSIONS"
  tables_shape     | "tables needs one guest-physical address, a multiple of 4K"
  second_tables    | "there's already a tables line"
  move_shape       | "move needs one guest-virtual address"
  unaligned_move   | "unaligned address: a region starts at a multiple of 2M"
  target_shape     | "to needs one guest-physical address"
  unaligned_target | "unaligned target: a 2M page starts at a multiple of 2M"
  bad_address      | "an address is a hexadecimal number of at most 64 bits"
  bad_length       | "a length is above 0, and looks like 8192, 0x2000, 8K, 2M, 1G or 1T"
  bad_page         | "a page size is 4K, 2M or 1G"
  bad_permissions  | "permissions look like rwx, r-x, rw or -"
  misaligned       | "both addresses and the length must be multiples of the page size"
  not_canonical    | "guest-virtual addresses lie below 2^47, or from 0xffff800000000000 up"
  past_guest_end   | "guest-physical addresses lie below 2^48"
  past_host_end    | "host-physical addresses lie below 2^52"
}

pub type Side = guest | host
pub type Line = mapping(Side, Mapping) | tables(start: u64) | move(Move) | misplaced_move(Problem)
data Numbered { line_number: Int, mapping: Mapping }

pub spec fn suits(side: Side, mapping: Mapping) -> Bool {
  if side is :guest { suits_guest(mapping) } else { suits_host(mapping) }
}

pub fn parse(contents: [u8]) -> MappingFile fails BadLine {
  var guest = List<Numbered>(), host = List<Numbered>(), line_number = 0
  var tables_start: u64? = none, moves = List<Move>(), misplaced_move: BadLine? = none
  for line in syntax.without_byte_order_mark(contents).split('\n') {
    invariant every item in guest { suits(:guest, item.mapping) }
    invariant every item in host { suits(:host, item.mapping) }

    line_number += 1
    found = parse_line(line, line_number, has_tables: tables_start is not none) catch problem {
      fail bad_line(line_number, problem.message)
    }

    match (found else continue) {
      :mapping(:guest, mapping) => guest.push(Numbered { line_number, mapping })
      :mapping(:host, mapping) => host.push(Numbered { line_number, mapping })
      :tables(start) => tables_start = start
      :move(move) => if misplaced_move is none { moves.push(move) }
      :misplaced_move(problem) =>
        misplaced_move = misplaced_move else bad_line(line_number, problem.message)
    }
  }

  MappingFile {
    unmoved: Layers(to_layer(guest), to_layer(host), tables_start),
    moves,
    misplaced_move,
  }
}

pub fn bad_line(number: Int, problem: Str) -> BadLine {
  BadLine { input: :mappings, number, problem }
}

// Returns none for a line that's blank, or is only a comment.
pub fn parse_line(line: [u8], line_number: Int, has_tables: Bool) -> Line? fails Problem {
  claim if succeeds and result is some(:mapping(side, mapping)) { suits(side, mapping) }
  claim if syntax.has_text_after_return(line) { fails }

  content = syntax.without_comment(line) else fail :stray_return
  words = content.words().list()
  keyword = try words.first()
  if keyword == "guest" { return :mapping(:guest, parse_mapping(:guest, words[1..])) }
  if keyword == "host" { return :mapping(:host, parse_mapping(:host, words[1..])) }
  if keyword == "move" { return parse_move(line_number, words[1..]) }
  if keyword != "tables" { fail :unknown_line }
  if has_tables { fail :second_tables }
  :tables(parse_tables_start(words[1..]))
}

fn parse_mapping(side: Side, words: [[u8]]) -> Mapping fails Problem {
  claim if succeeds { suits(side, result) }

  [from_word, to_word, _, _, _] = words else fail :mapping_shape
  first = syntax.parse_address(from_word) else fail :bad_address
  target = syntax.parse_address(to_word) else fail :bad_address
  checked_mapping(side, first, target, parse_shape(words[2..]))
}

// What a mapping's line says after its two addresses.
pub data Shape { length: u64, page: PageSize, permissions: Permissions } where length > 0

pub fn parse_shape(words: [[u8]]) -> Shape fails Problem {
  [length_word, page_word, permissions_word] = words else fail :mapping_shape
  length = parse_length(length_word) else fail :bad_length
  page = PageSize.all.first_where(size => page_word == size.label) else fail :bad_page
  permissions = parse_permissions(permissions_word) else fail :bad_permissions
  Shape { length, page, permissions }
}

pub inline fn checked_mapping(side: Side, first: u64, target: u64, shape: Shape) -> Mapping
    fails Problem {
  claim if succeeds { suits(side, result) }

  Shape { length, page, permissions } = shape
  if (first | target | length) & (page.bytes - 1) != 0 { fail :misaligned }
  proof all_aligned(first, target, length, page)

  match side {
    :guest => {
      last = first.checked_add(length - 1) else fail :not_canonical
      if not paging.is_canonical(first) or first >> 47 != last >> 47 { fail :not_canonical }
      if not fits(target, length, guest_physical_end) { fail :past_guest_end }
    }
    :host => {
      if not fits(first, length, guest_physical_end) { fail :past_guest_end }
      if not fits(target, length, host_physical_end) { fail :past_host_end }
    }
  }

  Mapping { first, last: first + (length - 1), target, page, permissions }
}

proof fn all_aligned(first: u64, target: u64, length: u64, page: PageSize) {
  require (first | target | length) & (page.bytes - 1) == 0
  claim offset(first, page.level) == 0
  claim offset(target, page.level) == 0
  claim offset(length, page.level) == 0
}

fn fits(start: u64, length: u64, end: u64) -> Bool { start < end and length <= end - start }

fn parse_tables_start(words: [[u8]]) -> u64 fails Problem {
  [word] = words else fail :tables_shape
  address = syntax.parse_address(word) else fail :bad_address
  if address % table_bytes != 0 { fail :tables_shape }
  if address >= guest_physical_end { fail :past_guest_end }
  address
}

fn parse_move(line_number: Int, words: [[u8]]) -> Line fails Problem {
  (start_word, target_word): ([u8], [u8]?) = match words {
    [start] => (start, none)
    [start, "to", target] => (start, target)
    [_, "to", ..] => fail :target_shape
    else => fail :move_shape
  }

  move = checked_move(line_number, start_word, target_word) catch problem {
    can_be_read = is_address(start_word) and (target_word.map(is_address) else true)
    if not can_be_read { fail problem }
    return :misplaced_move(problem)
  }

  :move(move)
}

fn is_address(word: [u8]) -> Bool { syntax.parse_address(word) is not none }

// Names the leftmost mistake.
fn checked_move(line_number: Int, start_word: [u8], target_word: [u8]?) -> Move fails Problem {
  first = syntax.parse_address(start_word) else fail :bad_address
  start = RegionStart.of(first) else fail :unaligned_move
  word = target_word else return Move { line_number, start, target: none }
  address = syntax.parse_address(word) else fail :bad_address
  if address % region_bytes != 0 { fail :unaligned_target }
  target = Target.of(address) else fail :past_guest_end
  Move { line_number, start, target }
}

fn parse_length(word: [u8]) -> u64? {
  length = if word.starts_with("0x") {
    try syntax.parse_address(word)
  } else if "KMGT".find(try word.last()) is some(unit) {
    count = try word[..word.size - 1].to_u64()
    try count.checked_mul(u64(1024).pow(unit + 1))
  } else {
    try word.to_u64()
  }

  if length > 0 { length } else { none }
}

// Each letter may appear once, and a dash stands for nothing.
fn parse_permissions(word: [u8]) -> Permissions? {
  var permissions: u8 = 0
  for letter in word {
    if letter == '-' { continue }
    kind = try Kind.of_letter(letter)
    if permissions & kind.bit != 0 { return none }
    permissions |= kind.bit
  }

  permissions
}

fn to_layer(take numbered: List<Numbered>) -> Layer fails BadLine {
  claim if succeeds {
    every mapping in result.mappings {
      any item in numbered { item.mapping == mapping }
    }
  }

  numbered.sort_by(item => item.mapping.first)
  var layer = Layer.new()
  for at, item in numbered {
    if not layer.ends_below(item.mapping.first) {
      other = numbered[at - 1].line_number
      problem =
        "{address_text(item.mapping.first)} is also mapped by line {min(item.line_number, other)}"
      fail bad_line(max(item.line_number, other), problem)
    }

    layer.push(item.mapping)
  }

  layer
}

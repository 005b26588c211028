// Reads many lines of a trace at once, into a list for each field.
//
// Nearly every line is a letter, one space and up to 16 digits. Those are decoded side by side in
// vectors, and any other line is left to `trace.parse_line`.
import masks
import cpu/simd
import cpu/simd512
import ./paging { Access, Kind }
import ./syntax { BadLine }
import ./trace

// Only the first `size` items of each list count, so that the lists can be used again.
pub type Batch {
  pub readonly size: Size = 0,
  pub readonly line_count: Size = 0,
  addresses: List<u64> = [],
  kinds: List<u8> = [],  // each is the `bit` of a Kind
  line_ends: LineEnds = LineEnds {},
}

pub fn Batch.new() -> Batch { Batch {} }

// Vector code takes this many accesses at once, and some of it a block of them at a time.
pub const width = 8
pub const block_size = 64

// The addresses and kinds, filled up to whole blocks with accesses that need no reads.
pub fn Batch.padded(self) -> ([u64], [u8]) {
  (@addresses[..@size.round_up(block_size)], @kinds[..@size.round_up(block_size)])
}

pub spec fn Batch.is_padded(self) -> Bool {
  @size + block_size <= min(@addresses.size, @kinds.size)
    and every n in @size..@size + block_size { not paging.is_canonical(@addresses[n]) }
}

// These are its accesses.
pub spec fn Batch.has(self, accesses: [Access]) -> Bool {
  @size == accesses.size and every n, access in accesses {
    @addresses.get(n) == access.address and @kinds.get(n) == access.kind.bit
  }
}

const not_canonical: u64 = 1 << 63

// Replaces the accesses with those in `text`. A bad line is numbered from the start of the text.
pub fn Batch.parse(edit self, text: [u8]) fails BadLine {
  claim if succeeds { @is_padded() }

  (@size, @line_count) = (0, 0)
  var start = 0
  while start < text.size {
    // The vector code reads a little on each side of a line, so it leaves out the first and last.
    is_inside = start >= margin and start + stretch_bytes + margin <= text.size
    used = if is_inside {
      @add_stretch(text[start - margin..start + stretch_bytes + margin])
    } else {
      0
    }

    if used > 0 {
      start += used
    } else {
      end = start + text[start..].find_or_end('\n')
      @make_room(1)
      @add_line(text[start..end])
      start = end + 1
    }
  }

  @make_room(block_size)
  @addresses[@size..@size + block_size].fill(not_canonical)
}

fn Batch.make_room(edit self, count: Size) {
  @addresses.grow_to(@size + count, 0)
  @kinds.grow_to(@size + count, 0)
}

fn Batch.add_line(edit self, line: [u8]) fails BadLine {
  @line_count += 1
  access = trace.parse_line(line, @line_count) else return
  (@addresses[@size], @kinds[@size]) = (access.address, access.kind.bit)
  @size += 1
}

const stretch_bytes = 2048
const margin = 16
const most_lines = stretch_bytes + 2 * width

// Line n of a stretch lies between the line feeds at positions n and n + 1. The items after those
// mean nothing, but they lie within the stretch too.
type LineEnds { positions: [u16; most_lines] = [margin; most_lines] }

// Adds the lines that end within a stretch of text, which comes with its margins. Returns their
// total size.
fn Batch.add_stretch(edit self, text: [u8]) -> Int fails BadLine {
  count = @line_ends.split(text)
  @make_room(count + width)
  (first, end) = (@size, @size + count.round_up(width))
  if @line_ends.decode(text, count, edit @addresses[first..end], edit @kinds[first..end]) {
    @size += count
    @line_count += count
  } else {
    for n in 0..count {
      if @kinds[first + n] == 0 {
        @add_line(text[@line_ends.positions[n] + 1..@line_ends.positions[n + 1]])
      } else {
        (@addresses[@size], @kinds[@size]) = (@addresses[first + n], @kinds[first + n])
        @size += 1
        @line_count += 1
      }
    }
  }

  Int(@line_ends.positions[count]) + 1 - margin
}

// Returns the number of lines.
simd fn LineEnds.split(edit self, text: [u8]) -> Size {
  require text.size == stretch_bytes + 2 * margin

  simd512.enable()
  @positions[0] = margin - 1
  var count: Size = 0
  for at in margin..margin + stretch_bytes by 64 {
    var feeds = masks.bitmask_x64(k => text[at + k] == '\n')
    found = feeds.count_ones()

    // Writing a few too many costs less than a branch that's hard to predict.
    for n in 0..found by 6 {
      edit ends = @positions[count + n + 1..count + n + 7]
      for k in 0..6 {
        ends[k] = u16(at + masks.first_set_bit(feeds))
        feeds = masks.clear_first_set_bit(feeds)
      }
    }

    count += found
  }

  count
}

// Gives a line that isn't of the usual form a kind of 0. Returns whether there was no such line.
simd fn LineEnds.decode(
  self,
  text: [u8],
  count: Size,
  edit addresses: [u64],
  edit kinds: [u8],
) -> Bool {
  require text.size == stretch_bytes + 2 * margin, addresses.size == kinds.size < most_lines

  simd512.enable()
  simd.enable_gathers()
  for at in 0..addresses.size - (width - 1) by width {
    var starts = [u64(0); width], ends = [u64(0); width]
    for k in 0..width { starts[k] = u64(@positions[at + k]) +% 1 }
    for k in 0..width { ends[k] = u64(@positions[at + k + 1]) }
    var heads = [u64(0); width]
    var counts = [u64(0); width]
    var firsts = [u64(0); width]
    var lasts = [0; width]
    for k in 0..width { heads[k] = text.load_le64(Int(starts[k])) }
    for k in 0..width {
      has_prefix = heads[k] & 0xffff_0000 == (u64("0x".bytes.load_le16(0)) << 16)
      firsts[k] = starts[k] +% (if has_prefix { u64(4) } else { 2 })
      counts[k] = ends[k] -% firsts[k]
      lasts[k] = Int(ends[k]) - 8
    }

    var highs = [u64(0); width]
    var lows = [u64(0); width]
    var found = [u64(0); width]
    var found_kinds = [u64(0); width]
    for k in 0..width { highs[k] = text.load_be64(Int(firsts[k])) }
    for k in 0..width { lows[k] = text.load_be64(lasts[k]) }
    for k in 0..width {
      (address, is_valid) = syntax.hex_number(highs[k], lows[k], counts[k])
      found[k] = address
      found_kinds[k] = if is_valid { kind_bit(heads[k] & 0xffff) } else { 0 }
    }

    for k in 0..width { addresses[at + k] = found[k] }
    for k in 0..width { kinds[at + k] = u8.wrap(found_kinds[k]) }
  }

  not kinds[..count].has(0)
}

// Takes a line's first two bytes, as a little-endian number.
inline fn kind_bit(head: u64) -> u64 {
  is_read = head == u64("r ".bytes.load_le16(0))
  is_write = head == u64("w ".bytes.load_le16(0))
  is_execute = head == u64("x ".bytes.load_le16(0))
  if is_read {
    Kind.read.bit
  } else if is_write {
    Kind.write.bit
  } else if is_execute {
    Kind.execute.bit
  } else {
    0
  }
}

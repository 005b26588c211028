// Reads many lines of a trace at once, into a list for each field.
//
// Nearly every line is a letter, one space and up to 16 digits. Those are decoded side by side in
// vectors, and any other line is left to `trace.parse_line`.
import masks
import cpu/simd512
import ./syntax { BadLine }
import ./trace

// Only the first `size` items of each list count, so that the lists can be used again.
pub type Batch {
  pub readonly size: Size = 0,
  pub readonly line_count: Size = 0,
  addresses: List<u64> = [],
  kinds: List<u8> = [],
  lines: Lines = Lines {},
}

pub fn Batch.new() -> Batch { Batch {} }
pub fn Batch.addresses(self) -> [u64] { @addresses[..@size] }

// Each is the `bit` of a Kind.
pub fn Batch.kinds(self) -> [u8] { @kinds[..@size] }

// How many accesses vector code takes at once.
pub const width = 8

// The addresses and kinds, filled up to a multiple of `width` with accesses of no kind.
pub fn Batch.padded(self) -> ([u64], [u8]) {
  (@addresses[..@size.round_up(width)], @kinds[..@size.round_up(width)])
}

// Replaces the accesses with those in `text`. A bad line is numbered from the start of the text.
pub fn Batch.parse(edit self, text: [u8]) fails BadLine {
  (@size, @line_count) = (0, 0)
  var start = 0
  while start < text.size {
    // The vector code reads a little on each side of a line, so it leaves out the first and last.
    is_inside = start >= margin and start + block_bytes + margin <= text.size
    used = if is_inside {
      @add_block(text[start - margin..start + block_bytes + margin])
    } else {
      0
    }

    if used > 0 {
      start += used
    } else {
      end = start + text[start..].find_or_end('\n')
      @make_room(1)
      @add_line(text[start..end])
      start = end + 1
    }
  }

  @make_room(width)
  @kinds[@size..@size + width].fill(0)
}

fn Batch.make_room(edit self, count: Size) {
  @addresses.grow_to(@size + count, 0)
  @kinds.grow_to(@size + count, 0)
}

fn Batch.add_line(edit self, line: [u8]) fails BadLine {
  @line_count += 1
  access = trace.parse_line(line, @line_count) else return
  (@addresses[@size], @kinds[@size]) = (access.address, access.kind.bit)
  @size += 1
}

const block_bytes = 1024
const margin = 16
const most_lines = block_bytes + 8

// The lines of one block. Line n lies between the line feeds at ends[n] and ends[n + 1].
type Lines {
  ends: [u16; most_lines] = [0; most_lines],
  heads: [u64; most_lines] = [0; most_lines],  // its first four bytes, and its length above them
  highs: [u64; most_lines] = [0; most_lines],  // the eight bytes before its last eight
  lows: [u64; most_lines] = [0; most_lines],   // its last eight bytes
}

// Adds the lines that end within a block, which comes with its margins. Returns their total size.
fn Batch.add_block(edit self, text: [u8]) -> Int fails BadLine {
  count = @lines.split(text)
  @make_room(count)
  first = @size
  if @lines.decode(edit @addresses[first..first + count], edit @kinds[first..first + count]) {
    @size += count
    @line_count += count
  } else {
    for n in 0..count {
      if @kinds[first + n] == 0 {
        @add_line(text[@lines.ends[n] + 1..@lines.ends[n + 1]])
      } else {
        (@addresses[@size], @kinds[@size]) = (@addresses[first + n], @kinds[first + n])
        @size += 1
        @line_count += 1
      }
    }
  }

  Int(@lines.ends[count]) + 1 - margin
}

// Returns the number of lines.
simd fn Lines.split(edit self, text: [u8]) -> Size {
  require text.size == block_bytes + 2 * margin

  simd512.enable()
  @ends[0] = margin - 1
  var count: Size = 0
  for at in margin..margin + block_bytes by 64 {
    var feeds = masks.bitmask_x64(k => text[at + k] == '\n')
    found = feeds.count_ones()

    // Writing a few too many costs less than a branch that's hard to predict.
    for n in 0..found by 6 {
      edit ends = @ends[count + n + 1..count + n + 7]
      for k in 0..6 {
        ends[k] = u16(at + masks.first_set_bit(feeds))
        feeds = masks.clear_first_set_bit(feeds)
      }
    }

    count += found
  }

  var start = margin
  for n in 0..count {
    end = Int(@ends[n + 1])
    @heads[n] = u64(text.load_le32(start)) | (u64.wrap(end - start) <<% 32)
    @highs[n] = text.load_be64(end - 16)
    @lows[n] = text.load_be64(end - 8)
    start = end + 1
  }

  count
}

// Gives a line that isn't of the usual form a kind of 0. Returns whether there was no such line.
simd fn Lines.decode(self, edit addresses: [u64], edit kinds: [u8]) -> Bool {
  require addresses.size == kinds.size <= most_lines

  simd512.enable()
  var unusual: u64 = 0
  for n in 0..addresses.size {
    head = @heads[n]
    kind: u64 = if head & 0xffff == 0x2072 {
      1
    } else if head & 0xffff == 0x2077 {
      2
    } else if head & 0xffff == 0x2078 {
      4
    } else {
      0
    }

    digits = (head >> 32) -% (if (head >> 16) & 0xffff == 0x7830 { u64(4) } else { 2 })
    (low, bad_low) = syntax.last_hex_digits(@lows[n], digits)
    (high, bad_high) = syntax.last_hex_digits(@highs[n], if digits > 8 { digits -% 8 } else { 0 })
    usual_kind = if (digits -% 1 < 16) & (bad_low | bad_high == 0) { kind } else { 0 }
    addresses[n] = (high <<% 32) | low
    kinds[n] = u8.wrap(usual_kind)
    unusual |= u64(usual_kind == 0)
  }

  unusual == 0
}

// Cuts an input into pieces that each hold only whole lines, so that any core can read any piece.
import io
import ./syntax

// Large enough to be worth handing to another core, and small enough to stay in its cache. A
// stream's chunks are smaller still, so a piece never has `lanes.most_accesses` lines of four bytes
// or more.
const piece_bytes = 128 << 10

// A regular file is read straight into each piece, as far as the size that it had at the start.
type Source = file(io.File, size: Size) | stream(io.Reader)

pub type Pieces {
  source: Source,
  count: Int = 0,
  bytes_read: Size = 0,
  has_ended: Bool = false,
  unfinished_line: List<u8> = [],
}

// Reads standard input if there's no path.
pub fn Pieces.open(path: Path?) -> Pieces {
  reader = io.reader_or_stdin(path)
  if path is some(named) and reader.size() is some(size) and size > piece_bytes {
    return Pieces.open_file(named)
  }

  Pieces { source: :stream(reader) }
}

// Returns none unless it's a regular file of several pieces. Such a file can be read twice.
pub fn Pieces.open_large_file(path: Path) -> Pieces? {
  stat = (io.stat(path) catch _ { return none }) else return none
  if stat.kind is :file and stat.size > piece_bytes { Pieces.open(path) } else { none }
}

// Returns none unless it's a regular file, of any size. It looks first, as opening a pipe would
// wait.
pub fn Pieces.open_to_reread(path: Path) -> Pieces? {
  if io.stat(path) is some(stat) and stat.kind is not :file { return none }
  Pieces.open_file(path)
}

// The size has to come from the open file, since another may have been renamed to its path.
fn Pieces.open_file(path: Path) -> Pieces {
  file = io.open(path)
  size = file.size()
  Pieces { source: :file(file, size) }
}

// Starts again, and will stop at the same size, even if the file has since grown or been replaced.
pub fn Pieces.rewound(take self) -> Pieces {
  require @source is :file(_, _)

  Pieces { source: @source }
}

// Its buffer is used again for the next piece that's read into it.
pub type Piece { pub readonly number: Int = 0, buffer: List<u8> = [], size: Size = 0 }

pub fn Piece.new() -> Piece { Piece {} }
fn Piece.text(self) -> [u8] { @buffer[..@size] }

pub fn Piece.without_byte_order_mark(self) -> [u8] {
  if @number == 0 { syntax.without_byte_order_mark(@text()) } else { @text() }
}

fn Piece.add(edit self, bytes: [u8]) {
  @buffer.grow_to(@size + bytes.size, 0)
  @buffer[@size..@size + bytes.size].copy_from(bytes)
  @size += bytes.size
}

// Returns false at the end of the input.
pub fn Pieces.next(edit self, edit piece: Piece) -> Bool {
  (piece.number, piece.size) = (@count, 0)
  @count += 1
  piece.add(@unfinished_line)
  @unfinished_line.clear()
  while not @has_ended {
    searched = piece.size
    @read_more(edit piece)
    @has_ended = piece.size == searched
    if piece.text()[searched..].find_last('\n') is some(at) {
      @unfinished_line.extend(piece.text()[searched + at + 1..])
      piece.size = searched + at + 1
      break
    }
  }

  piece.size > 0
}

fn Pieces.read_more(edit self, edit piece: Piece) {
  match edit @source {
    :file(file, size) => {
      wanted = min(piece_bytes, size - @bytes_read)
      piece.buffer.grow_to(piece.size + wanted, 0)
      if file.read_at(@bytes_read, edit piece.buffer[piece.size..piece.size + wanted]) < wanted {
        fail file.error(:busy)  // It has been cut short meanwhile.
      }

      piece.size += wanted
      @bytes_read += wanted
    }
    :stream(reader) => if reader.next() is some(chunk) { piece.add(chunk) }
  }
}

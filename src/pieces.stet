// Cuts an input into pieces that each hold only whole lines, so that any core can read any piece.
import io

// Large enough to be worth handing to another core, and small enough to stay in its cache.
const piece_bytes = 128 << 10

// A regular file is read straight into each piece, as far as the size that it had at the start.
type Source = file(io.File, size: Size) | stream(io.Reader)

pub type Pieces { source: Source, bytes_read: Size = 0, unfinished_line: List<u8> = [] }

// Reads standard input if there's no path.
pub fn Pieces.open(path: Path?) -> Pieces {
  reader = io.reader_or_stdin(path)
  if path is some(named) and reader.size() is some(size) and size > piece_bytes {
    return Pieces { source: :file(io.open(named), size) }
  }

  Pieces { source: :stream(reader) }
}

pub data Piece { text: List<u8>, is_first: Bool }

pub fn Piece.without_byte_order_mark(self) -> [u8] {
  if @is_first { @text.strip_prefix("\u{feff}") else @text } else { @text }
}

pub fn Pieces.next(edit self) -> Piece? {
  var text = replace(edit @unfinished_line, [])
  is_first = @bytes_read == 0
  loop {
    searched = text.size
    @read_more(edit text)
    if text.size == searched {
      return if text.is_empty() { none } else { Piece { text, is_first } }
    }

    if text[searched..].find_last('\n') is some(at) {
      @unfinished_line = text.split_off(searched + at + 1)
      return Piece { text, is_first }
    }
  }
}

fn Pieces.read_more(edit self, edit text: List<u8>) {
  before = text.size
  match edit @source {
    :file(file, size) => {
      text.grow_by(min(piece_bytes, size - @bytes_read), 0)
      if file.read_at(@bytes_read, edit text[before..]) < text.size - before {
        fail file.error(:busy)  // It has been cut short meanwhile.
      }
    }
    :stream(reader) => if reader.next() is some(chunk) { text.append(chunk) }
  }

  @bytes_read += text.size - before
}

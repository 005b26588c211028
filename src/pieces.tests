import system { FakeDisk }

with Fs, Disk, FileInfo, FileControl = FakeDisk.new()

fn rest_of(edit input: Pieces) -> List<u8> {
  var text = List<u8>(), piece = Piece.new()
  while input.next(edit piece) { text.extend(piece.without_byte_order_mark()) }
  text
}

test "a file reads the same the second time, though it has grown or been replaced" {
  io.save("trace", "\u{feff}r 0\nr 1000\n")
  var input = Pieces.open_to_reread("trace") else panic("it's an ordinary file")
  expect rest_of(edit input) == "r 0\nr 1000\n".bytes

  if each(false, true) { io.append_lines("trace", "r 2000\n") } else { io.save("trace", "w 0\n") }
  var again = input.rewound()
  expect rest_of(edit again) == "r 0\nr 1000\n".bytes
}

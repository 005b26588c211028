// Which guest table each host frame holds. Every read of a guest table starts with a lookup here,
// so it's a hash table of its own, which usually answers with one multiply and one load.

data Slot { frame: u64, table: Int }

const no_frame = u64.max_value()

// At least half of the slots stay empty, so a search soon reaches one.
pub type Frames { slots: List<Slot>, shift: Int, room: Size }
  where 1 <= shift <= 63 and slots.size > 0

pub fn Frames.new(room: Size) -> Frames {
  bits = u64(room).bit_width() + 1
  Frames {
    slots: List.filled(1 << bits, Slot { frame: no_frame, table: 0 }),
    shift: 64 - bits,
    room,
  }
}

// Returns false, and changes nothing, if the frame already has a table.
pub fn Frames.add(edit self, frame: u64, table: Int) -> Bool {
  require frame != no_frame, @room > 0

  at = @position(frame)
  if @slots[at].frame == frame { return false }
  @slots[at] = Slot { frame, table }
  @room -= 1
  true
}

pub inline fn Frames.table_in(self, frame: u64) -> Int? {
  slot = @slots[@position(frame)]
  if slot.frame == no_frame { none } else { slot.table }
}

// Returns the slot that has the frame, or else the empty one where it belongs. The factor is 2^64
// over the golden ratio, which spreads a run of frames evenly.
inline fn Frames.position(self, frame: u64) -> Int {
  var at = Int((frame *% 0x9e37_79b9_7f4a_7c15) >> @shift)
  while @slots[at].frame != frame and @slots[at].frame != no_frame {
    at = (at + 1) & (@slots.size - 1)
  }

  at
}

test "it agrees with a Map" (added: List<u8>, stride: u32) {
  var frames = Frames(added.size), model = Map<u64, Int>()
  for table, number in added {
    frame = u64(number) * u64(stride)
    expect frames.add(frame, table) == not model.has(frame)
    _ = model.get_or_insert(frame, table)
  }

  for number in 0..256 {
    frame = u64(number) * u64(stride)
    expect frames.table_in(frame) == model.get(frame)
  }
}

// Which guest table each host frame holds. Every read of a guest table starts with a lookup here,
// so it's a hash table of its own, which usually answers with one multiply and one load.

data Slot { frame: u64, table: Int }

const no_frame = u64.max_value()

// At least half of the slots stay empty, so a search soon reaches one.
pub type Frames { slots: List<Slot>, shift: Int, room: Size }
  where 1 <= shift <= 63 and slots.size > 0
  claim @slots.size & (@slots.size - 1) == 0
  claim every at, slot in @slots {
    slot.frame == no_frame or is_reached(@slots, @shift, slot.frame, at)
  }

// A search for the frame only passes other frames on its way to this slot.
spec fn is_reached(slots: [Slot], shift: Int, frame: u64, at: Int) -> Bool {
  require 1 <= shift <= 63

  start = first_try(frame, shift)
  every passed, slot in slots {
    is_on_the_way = if start <= at { start <= passed < at } else { passed >= start or passed < at }
    not is_on_the_way or (slot.frame != no_frame and slot.frame != frame)
  }
}

pub spec fn Frames.has(self, frame: u64, table: Int) -> Bool {
  frame != no_frame and any slot in @slots { slot.frame == frame and slot.table == table }
}

pub fn Frames.new(room: Size) -> Frames {
  bits = u64(room).bit_width() + 1
  Frames {
    slots: List.filled(1 << bits, Slot { frame: no_frame, table: 0 }),
    shift: 64 - bits,
    room,
  }
}

// Returns false, and changes nothing, if the frame already has a table.
pub fn Frames.add(edit self, frame: u64, table: Int) -> Bool {
  require frame != no_frame, @room > 0
  claim if result { @has(frame, table) }
  claim every other: u64 {
    every known: Int { not (old self).has(other, known) or @has(other, known) }
  }

  at = @position(frame)
  if @slots[at].frame == frame { return false }
  @slots[at] = Slot { frame, table }
  @room -= 1
  true
}

pub inline fn Frames.table_in(self, frame: u64) -> Int? {
  claim every table: Int { not @has(frame, table) or result == table }

  slot = @slots[@position(frame)]
  if slot.frame == no_frame { none } else { slot.table }
}

// Returns the slot that has the frame, or else the empty one where it belongs.
inline fn Frames.position(self, frame: u64) -> Int {
  claim 0 <= result < @slots.size and is_reached(@slots, @shift, frame, result)
  claim @slots[result].frame == frame or @slots[result].frame == no_frame
  claim every at, slot in @slots { slot.frame != frame or frame == no_frame or at == result }

  var at = first_try(frame, @shift)
  while @slots[at].frame != frame and @slots[at].frame != no_frame {
    proof wraps_round(at, @slots.size)
    at = (at + 1) & (@slots.size - 1)
  }

  at
}

// The factor is 2^64 over the golden ratio, which spreads a run of frames evenly.
inline fn first_try(frame: u64, shift: Int) -> Int {
  require 1 <= shift <= 63

  Int((frame *% 0x9e37_79b9_7f4a_7c15) >> shift)
}

proof fn wraps_round(at: Size, size: Size) {
  require at < size, size & (size - 1) == 0
  claim (at + 1) & (size - 1) == if at + 1 == size { 0 } else { at + 1 } by bits
}

test "it agrees with a Map" (added: List<u8>, stride: u32) {
  var frames = Frames(added.size), model = Map<u64, Int>()
  for table, number in added {
    frame = u64(number) * u64(stride)
    expect frames.add(frame, table) == not model.has(frame)
    _ = model.get_or_insert(frame, table)
  }

  for number in 0..256 {
    frame = u64(number) * u64(stride)
    expect frames.table_in(frame) == model.get(frame)
  }
}

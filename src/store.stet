// A small direct-mapped store of what table entries were found to hold.
//
// Each level has a bank of slots to itself, as in most hardware. An address's prefix at that level
// picks the slot by its low bits, and is kept as the slot's tag.
import ./paging { Level, prefix, top_level }

pub type SlotCount = Int
  where it == 0 or (0 < it <= 65_536 and it.is_power_of_two()),
    "must be 0, or a power of two up to 65536"

const no_tag = u64.max_value()  // No prefix is this long.

data Slot<T> { tag: u64, value: T }

// A store with no slots is turned off, and never has anything.
pub type Store<T: Plain + Equal> { bank_size: SlotCount, slots: List<Slot<T>> }
  where slots.size == top_level * bank_size

// `filler` only takes up the room in empty slots.
pub fn Store.new<T: Plain + Equal>(bank_size: SlotCount, filler: T) -> Store<T> {
  claim every address: u64 {
    every level in 1..=top_level { result.get(address, level) is none }
  }

  claim result.is_off() == (bank_size == 0)

  Store {
    bank_size,
    slots: List.filled(top_level * bank_size, Slot { tag: no_tag, value: filler }),
  }
}

pub spec fn Store.is_off(self) -> Bool { @bank_size == 0 }

pub inline fn Store.get(self, address: u64, level: Level) -> T? {
  if @bank_size == 0 { return none }
  slot = @slots[@position(address, level)]
  if slot.tag == prefix(address, level) { slot.value } else { none }
}

pub inline fn Store.put(edit self, address: u64, level: Level, value: T) {
  claim every other: u64 {
    if @bank_size > 0 and prefix(other, level) == prefix(address, level) {
      @get(other, level) == value
    }
  }

  // The value is never given out for another entry. Any other is kept as it was, or is forgotten.
  claim every other: u64 {
    every other_level in 1..=top_level {
      if other_level != level or prefix(other, level) != prefix(address, level) {
        @get(other, other_level) is none
          or @get(other, other_level) == (old self).get(other, other_level)
      }
    }
  }

  claim @is_off() == (old self).is_off()

  if @bank_size == 0 { return }
  @slots[@position(address, level)] = Slot { tag: prefix(address, level), value }
}

inline fn Store.position(self, address: u64, level: Level) -> Int {
  require @bank_size > 0

  (level - 1) * @bank_size + (Int(prefix(address, level)) & (@bank_size - 1))
}

test "entries that share a slot push each other out, but levels don't" {
  var store = Store(4, 0)
  store.put(0x1000, 1, 11)
  store.put(0x2000, 1, 22)
  store.put(0x20_0000, 2, 33)
  expect store.get(0x1fff, 1) == 11 and store.get(0x5000, 1) is none

  store.put(0x5000, 1, 55)
  expect store.get(0x1000, 1) is none and store.get(0x5000, 1) == 55
  expect store.get(0x2000, 1) == 22 and store.get(0x3f_ffff, 2) == 33
}

test "a store that's turned off keeps nothing" {
  var store = Store(0, 0)
  store.put(0, 1, 11)
  expect store.get(0, 1) is none
}

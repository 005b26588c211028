// One level of a direct-mapped store, for many experiments at once.
//
// Every experiment picks the same slot for an address, so a slot is a row with a tag for each lane.
// It doesn't keep what the entry held, because the walk has already found that.
import ./marks { Marks, is_within }

// A number of slots that a mask can pick among.
pub spec fn is_size(slots: Int) -> Bool { 0 < slots <= 65_536 and slots & (slots - 1) == 0 }

// No real tag is this large, so it only matches a slot that has never been filled.
pub const no_tag = u32.max_value()

// A tag of level 1 may have over 32 bits. Its top half is then in `high_rows`, which is empty if
// there are no such tags.
pub type Bank<n> { rows: List<[u32; n]>, high_rows: List<[u32; n]> } where rows.size > 0

// What an entry is kept under. Each store proves that no two of its entries have the same key. With
// `only_gained`, that means that a lane never hits on one entry because it put in another.
pub spec data Key { slot: Int, tag: u32, high: u32? = none }

pub spec fn Key.is_like(self, other: Key) -> Bool {
  @slot == other.slot
    and @tag == other.tag
    and (@high is none or other.high is none or @high == other.high)
}

// It doesn't match an empty slot.
pub spec fn Key.is_real(self) -> Bool { @tag != no_tag or (@high is some(high) and high != no_tag) }

pub spec fn Bank.size(self) -> Int { @rows.size }

pub spec fn Bank.has(self, key: Key, lane: Int) -> Bool {
  @rows.get(key.slot) is some(row)
    and row.get(lane) == key.tag
    and (key.high is none
      or (@high_rows.get(key.slot) is some(highs) and highs.get(lane) == key.high))
}

pub spec fn Bank.is_empty(self) -> Bool {
  every key: Key {
    every lane in 0..n { not key.is_real() or not @has(key, lane) }
  }
}

pub spec fn Bank.is_shaped_like(self, before: Bank<n>) -> Bool {
  @rows.size == before.rows.size and @high_rows.size == before.high_rows.size
}

// No lane has a key that it didn't have before, except for this one.
pub spec fn Bank.only_gained(self, before: Bank<n>, key: Key) -> Bool {
  @is_shaped_like(before) and every other: Key {
    every lane in 0..n {
      not @has(other, lane) or before.has(other, lane) or other.is_like(key)
    }
  }
}

// A lookup adds no read, and only takes some from the lanes that had this key.
pub spec fn Bank.explains(self, before: [Marks; n], after: [Marks; n], key: Key) -> Bool {
  every k in 0..n {
    is_within(after[k], before[k]) and (after[k] == before[k] or @has(key, k))
  }
}

// A store that's turned off still gets a slot, though no lane asks it anything.
pub fn Bank.new<n>(slots: Size, is_wide: Bool = false) -> Bank<n> {
  claim result.is_empty() and result.size() == max(slots, 1) and result.is_wide() == is_wide

  rows = List.filled(max(slots, 1), [no_tag; n])
  Bank { rows, high_rows: if is_wide { rows } else { [] } }
}

pub inline fn Bank.is_wide(self) -> Bool { not @high_rows.is_empty() }

// For a bank whose size is a power of two.
pub inline fn Bank.slot(self, prefix: u64) -> Int { Int(prefix & u64(@rows.size - 1)) }

pub fn Bank.holds(self, prefix: u64, lane: Int) -> Bool {
  require not @is_wide()

  @rows[@slot(prefix)][lane] == prefix
}

// Gives the tag to each lane that asks, and returns the tags that the slot had. So a lane that asks
// has hit if it gets the same tag back.
//
// What's stored doesn't depend on the hit, which keeps a busy slot from holding up the next access.
pub inline fn Bank.exchange(
  edit self,
  slot: Int,
  tag: u32,
  is_asking: fn(Int) -> Bool,
) -> [u32; n] {
  claim @only_gained(old self, Key { slot, tag })
  claim every k in 0..n { (result[k] == tag) == (old self).has(Key { slot, tag }, k) }

  exchange_in(edit @rows[slot], tag, is_asking)
}

// The same, for a tag that may have a top half. A hit turns into a miss if the top halves differ.
pub inline fn Bank.exchange_wide(
  edit self,
  slot: Int,
  tag: u32,
  high: u32?,
  is_asking: fn(Int) -> Bool,
) -> [u32; n] {
  claim @only_gained(old self, Key { slot, tag, high })
  claim every k in 0..n {
    (result[k] == tag) == (old self).has(Key { slot, tag, high }, k)
  }

  var had = exchange_in(edit @rows[slot], tag, is_asking)
  top = high else return had
  had_high = exchange_in(edit @high_rows[slot], top, is_asking)
  for k in 0..n {
    had[k] = if had_high[k] == top { had[k] } else { ~tag }
  }

  had
}

inline fn exchange_in<n>(edit row: [u32; n], tag: u32, is_asking: fn(Int) -> Bool) -> [u32; n] {
  claim every k in 0..n {
    result[k] == (old row)[k] and row[k] == if is_asking(k) { tag } else { result[k] }
  }

  var had = [u32(0); n], tags = [u32(0); n]
  for k in 0..n { had[k] = row[k] }
  for k in 0..n {
    tags[k] = if is_asking(k) { tag } else { had[k] }
  }

  row = tags
  had
}

test "a lane only hits on what it put there, and both halves of a wide tag count" {
  var bank = Bank<2>(4, is_wide: true)
  steps: [(u32, u32, [Bool; 2], [Bool; 2])] = [
    (1, 0, [true, false], [false, false]),
    (1, 0, [true, true], [true, false]),
    (1, 1, [false, true], [false, false]),
    (1, 0, [true, true], [true, false]),
    (5, 0, [true, true], [false, false]),
  ]
  for (tag, high, askers, hits) in steps {
    had = bank.exchange_wide(bank.slot(tag), tag, high, k => askers[k])
    expect [askers[0] and had[0] == tag, askers[1] and had[1] == tag] == hits
  }
}

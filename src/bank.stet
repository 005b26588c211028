// One level of a direct-mapped store, for many experiments at once.
//
// Every experiment picks the same slot for an address, so a slot is a row with a tag for each lane.
// It doesn't keep what the entry held, because the walk has already found that.

// No real tag is this large, so it only matches a slot that has never been filled.
pub const no_tag = u32.max_value()

// A tag of level 1 may have over 32 bits. Its top half is then in `high_rows`, which is empty if
// there are no such tags.
pub type Bank<n> { rows: List<[u32; n]>, high_rows: List<[u32; n]> } where rows.size > 0

// A store that's turned off still gets a slot, though no lane asks it anything.
pub fn Bank.new<n>(slots: Size, is_wide: Bool = false) -> Bank<n> {
  rows = List.filled(max(slots, 1), [no_tag; n])
  Bank { rows, high_rows: if is_wide { rows } else { [] } }
}

pub inline fn Bank.is_wide(self) -> Bool { not @high_rows.is_empty() }

// For a bank whose size is a power of two.
pub inline fn Bank.slot(self, prefix: u64) -> Int { Int(prefix & u64(@rows.size - 1)) }

pub fn Bank.holds(self, prefix: u64, lane: Int) -> Bool {
  require not @is_wide()

  @rows[@slot(prefix)][lane] == prefix
}

// Gives the tag to each lane that asks, and returns the tags that the slot had. So a lane that asks
// has hit if it gets the same tag back.
//
// What's stored doesn't depend on the hit, which keeps a busy slot from holding up the next access.
pub inline fn Bank.exchange(
  edit self,
  slot: Int,
  tag: u32,
  is_asking: fn(Int) -> Bool,
) -> [u32; n] {
  exchange_in(edit @rows[slot], tag, is_asking)
}

// A wide bank needs this after each `exchange`. It turns a hit into a miss if the top halves
// differ.
pub inline fn Bank.exchange_high(
  edit self,
  slot: Int,
  high: u32,
  is_asking: fn(Int) -> Bool,
  edit had: [u32; n],
) {
  had_high = exchange_in(edit @high_rows[slot], high, is_asking)
  for k in 0..n {
    had[k] = if had_high[k] == high { had[k] } else { ~@rows[slot][k] }
  }
}

inline fn exchange_in<n>(edit row: [u32; n], tag: u32, is_asking: fn(Int) -> Bool) -> [u32; n] {
  var had = [u32(0); n], tags = [u32(0); n]
  for k in 0..n { had[k] = row[k] }
  for k in 0..n {
    tags[k] = if is_asking(k) { tag } else { had[k] }
  }

  row = tags
  had
}

test "a lane only hits on what it put there, and both halves of a wide tag count" {
  var bank = Bank<2>(4, is_wide: true)
  steps: [(u32, u32, [Bool; 2], [Bool; 2])] = [
    (1, 0, [true, false], [false, false]),
    (1, 0, [true, true], [true, false]),
    (1, 1, [false, true], [false, false]),
    (1, 0, [true, true], [true, false]),
    (5, 0, [true, true], [false, false]),
  ]
  for (tag, high, askers, hits) in steps {
    var had = bank.exchange(bank.slot(tag), tag, k => askers[k])
    bank.exchange_high(bank.slot(tag), high, k => askers[k], edit had)
    expect [askers[0] and had[0] == tag, askers[1] and had[1] == tag] == hits
  }
}

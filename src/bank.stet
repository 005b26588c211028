// One level of a direct-mapped store, for many experiments at once.
//
// Every experiment picks the same slot for an address, so a slot is a row with a tag for each lane.
// It doesn't keep what the entry held, because the walk has already found that.
import ./marks { Marks }

// No real tag is this large, so it only matches a slot that has never been filled.
pub const no_tag = u64.max_value()

// A tag of over 32 bits keeps its top half in `high_rows`, which is empty if there are no such
// tags.
pub type Bank<n> { rows: List<[u32; n]>, high_rows: List<[u32; n]> } where rows.size > 0

// A store that's turned off still gets a slot, though no lane asks it anything.
pub fn Bank.new<n>(slots: Size, is_wide: Bool = false) -> Bank<n> {
  rows = List.filled(max(slots, 1), [u32.wrap(no_tag); n])
  Bank { rows, high_rows: if is_wide { rows } else { [] } }
}

// For a bank whose size is a power of two.
pub inline fn Bank.slot(self, prefix: u64) -> Int { Int(prefix & u64(@rows.size - 1)) }

pub fn Bank.holds(self, prefix: u64, lane: Int) -> Bool {
  require @high_rows.is_empty()

  @rows[@slot(prefix)][lane] == prefix
}

// Each lane that asks loses the reads in `skipped` if it has the tag, and has the tag afterward.
// `is_asking` is given a lane and its marks.
pub inline fn Bank.look(
  edit self,
  slot: Int,
  tag: u32,
  is_asking: fn(Int, Marks) -> Bool,
  skipped: Marks,
  edit found: [Marks; n],
) {
  look_in(edit @rows[slot], tag, is_asking, skipped, edit found)
}

// The same for a tag of level 1, which may be wide.
pub inline fn Bank.look_wide(
  edit self,
  slot: Int,
  tag: u64,
  is_asking: fn(Int, Marks) -> Bool,
  skipped: Marks,
  edit found: [Marks; n],
) {
  var by_high_half = copy found
  @look(slot, u32.wrap(tag), is_asking, skipped, edit found)
  if @high_rows.is_empty() { return }
  look_in(edit @high_rows[slot], u32(tag >> 32), is_asking, skipped, edit by_high_half)
  for k in 0..n { found[k] |= by_high_half[k] }
}

inline fn look_in<n>(
  edit row: [u32; n],
  tag: u32,
  is_asking: fn(Int, Marks) -> Bool,
  skipped: Marks,
  edit found: [Marks; n],
) {
  var tags = row
  for k in 0..n {
    asks = is_asking(k, found[k])
    found[k] = if asks & (tags[k] == tag) { found[k] & ~skipped } else { found[k] }
    tags[k] = if asks { tag } else { tags[k] }
  }

  row = tags
}

test "a lane only hits on what it put there, and both halves of a wide tag count" {
  var bank = Bank<2>(4, is_wide: true)
  steps: [(u64, [Bool; 2], [Marks; 2])] = [
    (1, [true, false], [7, 7]),
    (1, [true, true], [4, 7]),
    ((1 << 32) + 1, [false, true], [7, 7]),
    (1, [true, true], [4, 7]),
    (5, [true, true], [7, 7]),
  ]
  for (tag, askers, expected) in steps {
    var found = [Marks(7); 2]
    bank.look_wide(bank.slot(tag), tag, (k, _) => askers[k], 3, edit found)
    expect found == expected
  }
}

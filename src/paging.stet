// What the two layers have in common: four levels of tables, three page sizes and three
// permissions.
import ./destinations

pub const table_bytes: u64 = 4096
pub const entries_per_table = 512

pub const guest_physical_end: u64 = 1 << 48  // Four levels of host tables reach this far.
pub const host_physical_end: u64 = 1 << 52

// A guest-virtual address has 48 bits, and the 16 above them have to repeat the highest.
pub fn is_canonical(address: u64) -> Bool { address < 1 << 47 or address >= 0xffff_8000_0000_0000 }

// A walk starts at level 4, and ends at level 1 unless it meets a large page first.
pub type Level = Int where 1 <= it <= 4

pub const top_level = 4

pub table PageSize | label: Str | level: Level | bytes: u64 {
  small            | "4K"       | 1            | 1 << 12
  large            | "2M"       | 2            | 1 << 21
  huge             | "1G"       | 3            | 1 << 30
}

pub table Kind | letter: Str | bit: u8 {
  read         | "r"         | 1
  write        | "w"         | 2
  execute      | "x"         | 4
}

pub table Kind.of_letter(letter: u8) -> Kind? {
  'r'  => :read
  'w'  => :write
  'x'  => :execute
  else => none
}

// The bits of the kinds of access that are allowed.
pub type Permissions = u8 where it <= 7

pub fn allows(permissions: Permissions, kind: Kind) -> Bool { permissions & kind.bit != 0 }

pub data Access { kind: Kind, address: u64 }

pub table Reason | message: Str {
  unmapped       | "not mapped"
  denied         | "not allowed"
}

pub type Outcome =
  | reached(host_physical: u64)
  | guest_fault(Reason)
  | host_fault(Reason, guest_physical: u64)

// How many of an address's low bits lie within one entry of this level.
pub fn offset_bits(level: Level) -> Int {
  claim result == [12, 21, 30, 39][level - 1]

  3 + 9 * level
}

// The part of an address that tells one entry of this level from all the others.
pub fn prefix(address: u64, level: Level) -> u64 { address >> offset_bits(level) }

pub fn entry_index(address: u64, level: Level) -> Int {
  claim result == destinations.entry_number(address, level) % 512

  Int(prefix(address, level) % entries_per_table)
}

// A table's entry, in one 64-bit word. Both layers use the same form:
//
//   bits 0 to 2    a page's permissions
//   bit 3          it leads to a page
//   bit 4          it leads to a table of the next level down
//   bit 5          it stands for a whole level-1 table, whose pages follow one another
//   bits 12 to 63  the address of that page or table
import ./paging { Permissions }

const page_bit: u64 = 1 << 3
const table_bit: u64 = 1 << 4
const run_bit: u64 = 1 << 5

// Vector code loads the words by themselves.
pub data Entry { word: u64 }

pub fn Entry.absent() -> Entry {
  claim not result.is_page() and not result.is_table()

  Entry { word: 0 }
}

pub fn Entry.to_page(address: u64, permissions: Permissions) -> Entry {
  require address % 4096 == 0
  claim result.is_page() and not result.is_table() by bits
  claim result.address() == address and result.permissions() == permissions by bits

  Entry { word: address | page_bit | u64(permissions) }
}

pub fn Entry.to_table(address: u64) -> Entry {
  require address % 4096 == 0
  claim result.is_table() and not result.is_page() and result.address() == address by bits

  Entry { word: address | table_bit }
}

// A run translates just as one large page does, so it counts as a page too.
pub fn Entry.to_run(address: u64, permissions: Permissions) -> Entry {
  require address % 4096 == 0
  claim result.is_run() and result.is_page() and not result.is_table() by bits
  claim result.address() == address and result.permissions() == permissions by bits

  Entry { word: address | run_bit | page_bit | u64(permissions) }
}

pub fn Entry.is_run(self) -> Bool { @word & run_bit != 0 }
pub fn Entry.is_page(self) -> Bool { @word & page_bit != 0 }
pub fn Entry.is_table(self) -> Bool { @word & table_bit != 0 }
pub fn Entry.address(self) -> u64 { @word & ~u64(0xfff) }
pub fn Entry.permissions(self) -> Permissions { u8(@word & 7) }

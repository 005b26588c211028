// Why the pages that a Landing allows keep every address's destination and permissions.
part of tree

pub proof fn destination_is_held(tree: Tree, address: u64) {
  require tree.is_right()
  claim tree.destination(address) == destination_of(tree.mappings, address)
}

spec fn Tree.is_table_at(self, start: Int, level: Int) -> Bool {
  0 <= start < @upper.size and start % 512 == 0 and @level_at(start) == level
}

spec fn Tree.is_code_of(self, at: Int, code: u32) -> Bool {
  opaque
  code < 15 and every address: u64 {
    if @stop(address) == at { @lands(address, Landing.of_code(code)) }
  }
}

pub proof fn has_code(tree: Tree, codes: [u32], at: Int) {
  require tree.has_landings(codes) and 0 <= at < tree.upper.size
  claim codes.size == tree.upper.size and codes[at] < 15
  claim every address: u64 {
    if tree.stop(address) == at { tree.lands(address, Landing.of_code(codes[at])) }
  }
}

// The tables lead an address where this page of this level would.
spec fn Tree.leads_like(self, address: u64, page: Entry, level: Int) -> Bool {
  @destination(address) is some(destination)
    and destination.address == page.address() + offset(address, level)
    and destination.permissions == page.permissions()
}

// A level-2 entry could be replaced by this 2M page, if it is one. A real 2M page always could.
spec fn Tree.acts_as(self, at: Int, page: Entry) -> Bool {
  entry = @upper.get(at) else return false
  if not page.is_page() { return not entry.is_page() or entry.is_run() }
  entry.word != 0 and offset(page.address(), 2) == 0 and every address: u64 {
    if @stop(address) == at { @leads_like(address, page, 2) }
  }
}

spec fn is_part_of(entry: Entry, n: Int, level: Int, whole: Entry) -> Bool {
  entry.is_page()
    and entry.address() == whole.address() + bytes_in(n, level)
    and entry.permissions() == whole.permissions()
}

spec fn are_parts_of(entries: [Entry], level: Int, whole: Entry) -> Bool {
  entry_number(whole.address(), level) % 512 == 0
    and every n, entry in entries { is_part_of(entry, n, level, whole) }
}

// If the tables act like one aligned page, then so do the mappings.
proof fn is_like_page(tree: Tree, address: u64, page: Entry, level: Int) {
  require tree.is_right() and 1 <= level <= 3 and offset(page.address(), level) == 0
  require every other: u64 {
    if entry_number(other, level) == entry_number(address, level) {
      tree.leads_like(other, page, level)
    }
  }

  claim could_be_page(tree.mappings, address, level)
}

proof fn page_can_be_split(mappings: [Mapping], address: u64, level: Int, smaller: Int) {
  require 1 <= smaller <= level <= 3, could_be_page(mappings, address, level)
  claim could_be_page(mappings, address, smaller)
}

proof fn upper_entry_lands(tree: Tree, at: Int, landing: Landing) {
  require tree.is_right() and 0 <= at < tree.upper.size and landing.given == tree.level_at(at) > 2
  require landing.largest == if tree.upper[at].is_page() { 3 } else { 0 }
  claim tree.is_code_of(at, landing.code())

  prove every address: u64 {
    if tree.stop(address) == at { tree.lands(address, landing) }
  } by {
    if tree.upper[at].is_page() {
      // Every address of a 1G page stops at its entry, so the mappings act like that page.
      prove every other: u64 {
        if entry_number(other, 3) == entry_number(address, 3) {
          tree.leads_like(other, tree.upper[at], 3)
        }
      } by {
        same_stop(tree, address, other)
      }

      is_like_page(tree, address, tree.upper[at], 3)
    }
  }
}

proof fn is_in_small_page(tree: Tree, address: u64) {
  require tree.is_right() and tree.destination(address) is not none
  require tree.level_at(tree.stop(address)) == 2
  claim could_be_page(tree.mappings, address, 1)

  prove every other: u64 {
    if entry_number(other, 1) == entry_number(address, 1) {
      tree.destination(other) is some(destination)
        and tree.destination(address) is some(own)
        and destination.permissions == own.permissions
        and destination.address - offset(other, 1) == own.address - offset(address, 1)
    }
  }
}

proof fn is_in_large_page(tree: Tree, address: u64, page: Entry) {
  require tree.is_right() and tree.level_at(tree.stop(address)) == 2
  require page.is_page() and tree.acts_as(tree.stop(address), page)
  claim could_be_page(tree.mappings, address, 2)

  prove every other: u64 {
    if entry_number(other, 2) == entry_number(address, 2) { tree.leads_like(other, page, 2) }
  }
}

proof fn is_in_huge_page(tree: Tree, address: u64, start: Int, pages: [Entry], whole: Entry) {
  require tree.is_right() and tree.is_table_at(start, 2) and pages.size == 512
  require start <= tree.stop(address) < start + 512 and are_parts_of(pages, 2, whole)
  require every n, page in pages { tree.acts_as(start + n, page) }
  claim could_be_page(tree.mappings, address, 3)

  prove is_part_of(pages[0], 0, 2, whole) and tree.acts_as(start + 0, pages[0])
  prove every other: u64 {
    if entry_number(other, 3) == entry_number(address, 3) { tree.leads_like(other, whole, 3) }
  } by {
    n = entry_number(other, 2) % 512
    prove tree.stop(other) == start + n
    prove is_part_of(pages[n], n, 2, whole) and tree.acts_as(start + n, pages[n])
  }
}

proof fn level2_entry_lands(
  tree: Tree,
  start: Int,
  n: Int,
  pages: [Entry],
  whole: Entry,
  landing: Landing,
) {
  spec is_table = tree.upper[start + n].is_table() or tree.upper[start + n].is_run()

  require tree.is_right() and tree.is_table_at(start, 2) and pages.size == 512 and 0 <= n < 512
  require every m, page in pages { tree.acts_as(start + m, page) }
  require not whole.is_page() or are_parts_of(pages, 2, whole)
  require landing.given == if is_table { 1 } else { 2 }
  require landing.largest
    == if whole.is_page() { 3 } else if pages[n].is_page() { 2 } else { Int(is_table) }

  claim tree.is_code_of(start + n, landing.code())

  prove every address: u64 {
    if tree.stop(address) == start + n { tree.lands(address, landing) }
  } by {
    if whole.is_page() {
      is_in_huge_page(tree, address, start, pages, whole)
    } else if pages[n].is_page() {
      is_in_large_page(tree, address, pages[n])
    } else if tree.destination(address) is not none {
      is_in_small_page(tree, address)
    }
  }
}

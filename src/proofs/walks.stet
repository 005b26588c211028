// What the vector code finds in each lane, and why that's what the mappings say.
part of walks

// Where an address's 4K starts within the large page at this position, if there is one.
spec fn offset_at(tree: Tree, at: Int, address: u64) -> u64 {
  if tree.upper.get(at) is some(entry) and entry.is_page() {
    offset(address, tree.level_at(at)) -% offset(address, 1)
  } else {
    0
  }
}

spec fn stands_at(
  tree: Tree,
  at: Int,
  address: u64,
  position: u64,
  word: u64,
  within: u64,
) -> Bool {
  position == at and tree.upper.get(at) == Entry { word } and within == offset_at(tree, at, address)
}

spec fn upper_word(tree: Tree, address: u64) -> u64 {
  tree.upper[tree.stop(address)].word +% offset_at(tree, tree.stop(address), address)
}

spec fn has_leaf_position(tree: Tree, address: u64, position: u64) -> Bool {
  entry = tree.upper[tree.stop(address)]
  if entry.is_table() { position == below(entry, address, 1) } else { true }
}

spec fn leaf_word(tree: Tree, word: u64, position: u64) -> u64 {
  if (Entry { word }).is_table() and tree.leaves.get(Int.wrap(position)) is some(leaf) {
    leaf.word
  } else {
    word
  }
}

// The entry at which a walk ends. A large page's leads to the address's own 4K.
spec fn last_word(tree: Tree, address: u64) -> u64 {
  opaque
  entry = tree.upper[tree.stop(address)]
  if entry.is_table() {
    tree.leaves[below(entry, address, 1)].word
  } else {
    upper_word(tree, address)
  }
}

proof fn leaf_is_last(tree: Tree, address: u64, position: u64) {
  require has_leaf_position(tree, address, position)
  claim leaf_word(tree, upper_word(tree, address), position) == last_word(tree, address)

  unfold last_word(tree, address)
}

spec fn guest_word(guest: Tree, address: u64) -> u64 {
  if paging.is_canonical(address) { last_word(guest, address) } else { 0 }
}

// Only the level-1 entry, if any, is still to be read.
spec fn is_started(guest: Tree, address: u64, word: u64, position: u64) -> Bool {
  leaf_word(guest, word, position) == guest_word(guest, address)
}

proof fn route_is_found(machine: Machine, address: u64, split_bits: u64) {
  spec at = machine.guest.stop(address)

  require split_bits == if machine.splits_huge_pages() { 511 } else { 0 }

  claim if paging.is_canonical(address) {
    machine.route_for(address)
      == machine.route_at[at] + ((offset_at(machine.guest, at, address) >> 21) & split_bits)
  }

  cases split_bits == 0, machine.guest.level_at(at) == 3, machine.guest.upper[at].is_page()
}

// The start of the guest-physical page that the host is asked for, or 0 after a guest fault.
pub spec fn data_address(machine: Machine, address: u64, kind_bit: u8) -> u64 {
  word = guest_word(machine.guest, address)
  if word & u64(kind_bit) != 0 { (Entry { word }).address() } else { 0 }
}

spec fn ending_for(machine: Machine, address: u64, kind_bit: u8) -> u32 {
  allowed = guest_word(machine.guest, address) & u64(kind_bit)
  if allowed == 0 { return classes.guest_fault }

  physical = data_address(machine, address, kind_bit)
  word = last_word(machine.host, physical)
  landing = u64(machine.landing_at.get(machine.host.stop(physical)) else 0)
  code = if (Entry { word }).is_page() { landing } else { landing & ~u64(3) }
  u32.wrap(if word & allowed != 0 { code | classes.reached } else { code })
}

pub spec fn class_for(machine: Machine, first_classes: [u32], address: u64, kind_bit: u8) -> u32 {
  (first_classes.get(machine.route_for(address)) else 0) +% ending_for(machine, address, kind_bit)
}

// The word has what the mappings say of the address's 4K.
spec fn says(word: u64, destination: Destination?, address: u64) -> Bool {
  found = destination else return word == 0
  entry = Entry { word }
  entry.is_page()
    and entry.permissions() == found.permissions
    and entry.address() == found.address - offset(address, 1)
}

proof fn last_word_is_right(tree: Tree, address: u64) {
  require tree.is_right()
  claim says(last_word(tree, address), destination_of(tree.mappings, address), address)

  destination_is_held(tree, address)
  at = tree.stop(address)
  if tree.upper[at].is_page() {
    within = offset_at(tree, at, address)
    prove within % 4096 == 0 and within < 1 << 30
    prove upper_word(tree, address) == tree.upper[at].word + within
    prove upper_word(tree, address) % 4096 == tree.upper[at].word % 4096
  }
}

// The addresses in one 4K page are all treated alike.
proof fn same_page(tree: Tree, address: u64, other: u64) {
  require tree.is_right() and address / 4096 == other / 4096
  claim tree.stop(address) == tree.stop(other)
    and last_word(tree, address) == last_word(tree, other)

  unfold last_word(tree, address)
  prove entry_number(address, 1) == entry_number(other, 1)
  same_stop(tree, address, other)
  prove offset_at(tree, tree.stop(address), address) == offset_at(tree, tree.stop(address), other)
}

proof fn data_is_guest_physical(machine: Machine, address: u64, kind_bit: u8) {
  claim data_address(machine, address, kind_bit) < paging.guest_physical_end

  last_word_is_right(machine.guest, address)
}

proof fn permissions_allow(word: u64, kind: Kind) {
  claim (word & u64(kind.bit) != 0) == allows((Entry { word }).permissions(), kind)

  claim word & u64(kind.bit) == 0 or word & u64(kind.bit) == kind.bit
}

// The guest's walk lets an access through just when its mappings do, and to the same page.
proof fn guest_walk_is_right(machine: Machine, access: Access) {
  spec page = data_address(machine, access.address, access.kind.bit)
  spec allowed = guest_word(machine.guest, access.address) & u64(access.kind.bit)
  claim if guest_destination(machine.guest.mappings, access.address) is some(destination)
      and allows(destination.permissions, access.kind) {
    allowed == access.kind.bit and page % 4096 == 0 and page / 4096 == destination.address / 4096
  } else {
    allowed == 0
  }

  last_word_is_right(machine.guest, access.address)
}

proof fn ending_is_in_range(machine: Machine, address: u64, kind_bit: u8) {
  claim ending_for(machine, address, kind_bit) < classes.ending_count

  at = machine.host.stop(data_address(machine, address, kind_bit))
  has_code(machine.host, machine.landing_at, at)
}

// The ending of an access that the guest lets through says what the host's mappings make of it.
proof fn host_walk_is_right(machine: Machine, access: Access, physical: u64) {
  spec ending = ending_for(machine, access.address, access.kind.bit)
  spec in_host = destination_of(machine.host.mappings, physical)

  require guest_word(machine.guest, access.address) & u64(access.kind.bit) == access.kind.bit
  require data_address(machine, access.address, access.kind.bit) / 4096 == physical / 4096

  claim ending < classes.ending_count and classes.host_landing(ending) is not none
  claim (ending >= classes.reached)
    == (in_host is some(found) and allows(found.permissions, access.kind))
  claim if classes.host_landing(ending) is some(landing) {
    if in_host is some(found) {
      landing.is_mapped() and landing.given == found.level
    } else {
      not landing.is_mapped()
    }
  }

  word = last_word(machine.host, physical)
  code = machine.landing_at.get(machine.host.stop(physical)) else 0
  same_page(machine.host, physical, data_address(machine, access.address, access.kind.bit))
  last_word_is_right(machine.host, physical)
  destination_is_held(machine.host, physical)
  has_code(machine.host, machine.landing_at, machine.host.stop(physical))
  permissions_allow(word, access.kind)
  prove machine.host.lands(physical, Landing.of_code(code))
  if in_host is some(found) {
    prove ending == code + if allows(found.permissions, access.kind) { 16 } else { 0 }
  } else {
    prove ending == code - code % 4
  }
}

// What a list of mappings says about one address, in the words that the proofs of tables and walks
// use. None of this runs. The lemma at the end ties it to `mappings.translate`.
//
// Tables only look at an address's low 48 bits, so these functions do too.
import ./mappings { Layer, Mapping }
import ./paging { Access, Outcome, Permissions, allows, guest_physical_end, is_canonical }

pub spec fn low_bits(address: u64) -> Int { address % (1 << 48) }

// Which entry of this level an address belongs to, counting through all of the level's tables.
pub spec fn entry_number(address: u64, level: Int) -> Int {
  match level {
    1 => low_bits(address) / (1 << 12)
    2 => low_bits(address) / (1 << 21)
    3 => low_bits(address) / (1 << 30)
    4 => low_bits(address) / (1 << 39)
    else => 0
  }
}

// Where an address lies within a page of this level.
pub spec fn offset(address: u64, level: Int) -> u64 {
  match level {
    1 => address % (1 << 12)
    2 => address % (1 << 21)
    else => address % (1 << 30)
  }
}

// The size of this many entries' addresses.
pub spec fn bytes_in(entries: Int, level: Int) -> Int {
  match level {
    1 => entries * (1 << 12)
    2 => entries * (1 << 21)
    3 => entries * (1 << 30)
    else => entries * (1 << 39)
  }
}

// It consists of whole, aligned pages, which don't run past the end of the tables.
pub spec fn is_whole(mapping: Mapping) -> Bool {
  level = mapping.page.level
  offset(mapping.first, level) == 0
    and offset(mapping.target, level) == 0
    and offset(mapping.last, level) == mapping.page.bytes - 1
    and mapping.first / (1 << 48) == mapping.last / (1 << 48)
}

pub spec fn suits_guest(mapping: Mapping) -> Bool {
  is_whole(mapping)
    and (mapping.last < 1 << 47 or mapping.first >= 0xffff_8000_0000_0000)
    and mapping.target + (mapping.last - mapping.first) < guest_physical_end
}

pub spec fn suits_host(mapping: Mapping) -> Bool {
  is_whole(mapping) and mapping.last < guest_physical_end
}

pub spec fn all_suit(guest: [Mapping], host: [Mapping]) -> Bool {
  (every mapping in guest { suits_guest(mapping) })
    and every mapping in host { suits_host(mapping) }
}

// Where an address leads, the level of the page that it's in, and what's allowed there.
pub spec data Destination { address: u64, level: Int, permissions: Permissions }

pub spec fn destination_in(mapping: Mapping, address: u64) -> Destination? {
  distance = low_bits(address) - low_bits(mapping.first)
  if distance < 0 or distance > mapping.last - mapping.first { return none }
  Destination {
    address: u64(mapping.target + distance),
    level: mapping.page.level,
    permissions: mapping.permissions,
  }
}

// The mapping has all the addresses of the entry of this level that starts at `address`.
pub spec fn is_piece_of(mapping: Mapping, address: u64, level: Int) -> Bool {
  is_whole(mapping)
    and 1 <= level <= 3
    and offset(address, level) == 0
    and mapping.first <= address
    and address + bytes_in(1, level) <= mapping.last + 1
}

// The mappings may be in any order.
pub spec fn destination_of(mappings: [Mapping], address: u64) -> Destination? {
  claim if result is not none {
    any mapping in mappings { destination_in(mapping, address) == result }
  }

  claim if result is none {
    every mapping in mappings { destination_in(mapping, address) is none }
  }

  last = mappings.last() else return none
  destination_in(last, address) else destination_of(mappings[..mappings.size - 1], address)
}

// They're whole, and still in order when only their low bits count.
pub spec fn are_in_order(mappings: [Mapping]) -> Bool {
  (every mapping in mappings { is_whole(mapping) }) and every j in 0..mappings.size {
    every i in 0..j { low_bits(mappings[i].last) < low_bits(mappings[j].first) }
  }
}

pub proof fn leads_by_its_own_mapping(mappings: [Mapping], at: Int, address: u64) {
  require are_in_order(mappings), 0 <= at < mappings.size, mappings[at].covers(address)
  claim destination_of(mappings, address) is some(destination)
    and destination.address == mappings[at].apply(address)
    and destination.permissions == mappings[at].permissions

  prove low_bits(address) - low_bits(mappings[at].first) == address - mappings[at].first
}

pub spec fn guest_destination(guest: [Mapping], address: u64) -> Destination? {
  if is_canonical(address) { destination_of(guest, address) } else { none }
}

// The guest translation followed by the host translation.
pub spec fn outcome_of(guest: [Mapping], host: [Mapping], access: Access) -> Outcome {
  in_guest = guest_destination(guest, access.address) else return :guest_fault(:unmapped)
  if not allows(in_guest.permissions, access.kind) { return :guest_fault(:denied) }

  in_host =
    destination_of(host, in_guest.address) else return :host_fault(:unmapped, in_guest.address)
  if not allows(in_host.permissions, access.kind) { return :host_fault(:denied, in_guest.address) }
  :reached(in_host.address)
}

// So whatever gives `outcome_of` keeps all that `mappings.translate` claims.
pub proof fn outcome_is_translation(guest: Layer, host: Layer, access: Access) {
  require all_suit(guest.mappings, host.mappings)
  claim outcome_of(guest.mappings, host.mappings, access) == mappings.translate(guest, host, access)

  guest_agrees(guest, access.address)
  if guest_destination(guest.mappings, access.address) is some(in_guest) {
    host_agrees(host, in_guest.address)
  }
}

spec fn is_found(layer: Layer, address: u64, destination: Destination?) -> Bool {
  mapping = layer.find(address) else return destination is none
  destination is some(found)
    and found.address == mapping.target + (address - mapping.first)
    and found.permissions == mapping.permissions
}

proof fn guest_agrees(guest: Layer, address: u64) {
  require every mapping in guest.mappings { suits_guest(mapping) }
  claim is_found(guest, address, guest_destination(guest.mappings, address))
  claim if guest_destination(guest.mappings, address) is some(found) {
    found.address < guest_physical_end
  }
}

proof fn host_agrees(host: Layer, address: u64) {
  require address < guest_physical_end, every mapping in host.mappings { suits_host(mapping) }
  claim is_found(host, address, destination_of(host.mappings, address))
}

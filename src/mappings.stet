// The two sets of mappings, and what they say about an access. No tables are involved here, so this
// is the standard that every walk is held to.
import ./paging { Access, Kind, Outcome, PageSize, Permissions, allows, host_physical_end }
import ./spans { Span }

// The addresses from first to last, which lead to those from target on. It keeps its last address
// and not its end, because a guest may map the very top of its 64 bits.
pub data Mapping { first: u64, last: u64, target: u64, page: PageSize, permissions: Permissions }
  where first <= last and target < host_physical_end and last - first < host_physical_end - target

pub fn Mapping.covers(self, address: u64) -> Bool { @first <= address <= @last }

pub fn Mapping.apply(self, address: u64) -> u64 {
  require @covers(address)

  @target + (address - @first)
}

pub fn Mapping.sources(self) -> Span { Span { first: @first, last: @last } }
pub fn Mapping.targets(self) -> Span { Span { first: @target, last: @apply(@last) } }

// The part of it that maps these addresses.
pub fn Mapping.within(self, span: Span) -> Mapping {
  require @sources().meets(span)

  Span { first, last } = @sources().overlap(span)
  Mapping { ..self, first, last, target: @apply(first) }
}

// One layer's mappings. They're in order, and no address has two.
pub type Layer { pub readonly mappings: List<Mapping> }
  claim every j in 0..@mappings.size {
    every i in 0..j { @mappings[i].last < @mappings[j].first }
  }

pub fn Layer.new() -> Layer { Layer { mappings: [] } }

pub fn Layer.ends_below(self, address: u64) -> Bool {
  @mappings.is_empty() or @mappings[@mappings.size - 1].last < address
}

pub fn Layer.push(edit self, mapping: Mapping) {
  require @ends_below(mapping.first)
  claim @mappings == old @mappings + [mapping]

  @mappings.push(mapping)
}

pub fn Layer.followed_by(self, higher: Layer) -> Layer {
  require higher.mappings.is_empty() or @ends_below(higher.mappings[0].first)
  claim result.mappings == @mappings + higher.mappings

  Layer { mappings: @mappings + higher.mappings }
}

pub fn Layer.find(self, address: u64) -> Mapping? {
  claim if result is some(found) { found.covers(address) and @mappings.has(found) }
  claim every mapping in @mappings {
    if mapping.covers(address) { result == mapping }
  }

  var low = 0, high = @mappings.size
  while low < high {
    middle = (low + high) / 2
    mapping = @mappings[middle]
    if address < mapping.first {
      high = middle
    } else if address > mapping.last {
      low = middle + 1
    } else {
      return mapping
    }
  }

  none
}

// The mappings that have any of these addresses.
pub fn Layer.meeting(self, span: Span) -> [Mapping] {
  claim every mapping in result { mapping.sources().meets(span) and @mappings.has(mapping) }
  claim every mapping in @mappings {
    if mapping.sources().meets(span) { result.has(mapping) }
  }

  rest = @mappings[@mappings.partition_point(mapping => mapping.last < span.first)..]
  rest[..rest.find_where(mapping => mapping.first > span.last) else rest.size]
}

// Where a layer leads an address, and what it allows there.
pub spec data Lead { address: u64, permissions: Permissions }

pub spec fn Layer.lead(self, address: u64) -> Lead? {
  opaque

  claim result is none or any mapping in @mappings { mapping.covers(address) }
  claim every mapping in @mappings {
    if mapping.covers(address) {
      result is some(lead)
        and lead.address == moved(mapping, address)
        and lead.permissions == mapping.permissions
    }
  }

  mapping = try @find(address)
  Lead { address: mapping.apply(address), permissions: mapping.permissions }
}

// Two guest-virtual addresses lead to the same host-physical one, whatever their permissions.
pub spec fn share_memory(guest: Layer, host: Layer, address: u64, other: u64) -> Bool {
  address != other
    and guest.lead(address) is some(middle)
    and guest.lead(other) is some(other_middle)
    and host.lead(middle.address) is some(end)
    and host.lead(other_middle.address) is some(other_end)
    and end.address == other_end.address
}

// The guest translation followed by the host translation.
pub fn translate(guest: Layer, host: Layer, access: Access) -> Outcome {
  // An access that both layers allow succeeds, and lands where their two offsets put it.
  claim every g in guest.mappings {
    every h in host.mappings {
      if grants(g, access.address, access.kind)
          and grants(h, moved(g, access.address), access.kind) {
        result is :reached(address) and address == moved(h, moved(g, access.address))
      }
    }
  }

  // Nothing gets past a layer that forbids it.
  claim if result is :reached(_) {
    any g in guest.mappings {
      grants(g, access.address, access.kind)
        and any h in host.mappings { grants(h, moved(g, access.address), access.kind) }
    }
  }

  // A layer is blamed only for its own refusal, and the host only for what the guest let through.
  claim if result is :guest_fault(reason) { refuses(guest, access.address, access.kind, reason) }
  claim if result is :host_fault(reason, address) {
    refuses(host, address, access.kind, reason) and any g in guest.mappings {
      grants(g, access.address, access.kind) and address == moved(g, access.address)
    }
  }

  in_guest = guest.find(access.address) else return :guest_fault(:unmapped)
  if not allows(in_guest.permissions, access.kind) { return :guest_fault(:denied) }
  guest_physical = in_guest.apply(access.address)

  in_host = host.find(guest_physical) else return :host_fault(:unmapped, guest_physical)
  if not allows(in_host.permissions, access.kind) { return :host_fault(:denied, guest_physical) }
  :reached(in_host.apply(guest_physical))
}

spec fn moved(mapping: Mapping, address: Int) -> Int { address - mapping.first + mapping.target }

spec fn includes(mapping: Mapping, address: Int) -> Bool {
  mapping.first <= address <= mapping.last
}

spec fn grants(mapping: Mapping, address: Int, kind: Kind) -> Bool {
  includes(mapping, address) and match kind {
    :read => mapping.permissions is 1 | 3 | 5 | 7
    :write => mapping.permissions is 2 | 3 | 6 | 7
    :execute => mapping.permissions >= 4
  }
}

spec fn refuses(layer: Layer, address: Int, kind: Kind, reason: paging.Reason) -> Bool {
  (every mapping in layer.mappings { not grants(mapping, address, kind) })
    and (reason is :denied) == any mapping in layer.mappings { includes(mapping, address) }
}

// Decides whether a region, which is an aligned 2M of guest-virtual addresses, can be moved into
// one large page.
import ./layers { Layers }
import ./mappings { Layer, share_memory }
import ./paging { Kind, Permissions, allows, guest_physical_end }
import ./sharing
import ./spans { Span, Spans }

pub const region_bytes: u64 = 1 << 21

// The first address of a region.
pub type RegionStart = u64 where it % region_bytes == 0

pub fn start_of(address: u64) -> RegionStart { address - address % region_bytes }

// The guest-physical address of the 2M page that a move with `to` names.
pub type Target = u64 where it % region_bytes == 0 and it < guest_physical_end

// The addresses of a region, or of a target.
pub fn span_from(start: RegionStart) -> Span {
  Span { first: start, last: start + (region_bytes - 1) }
}

// The first of these that applies is the one that's given.
pub table Obstacle  | label: Str {
  not_mapped        | "not mapped"
  mixed_permissions | "mixed permissions"
  already_large     | "already large"
  in_huge_page      | "in a 1G page"
  shared_memory     | "shared"
}

// A region that can be moved, and the permissions that each layer gives all of it.
pub data Movable { start: RegionStart, guest: Permissions, host: Permissions }

pub spec fn Movable.has(self, address: u64) -> Bool { @start <= address < @start + region_bytes }

// Both layers map all of it with its permissions, no 1G page has it, and it shares no memory.
pub spec fn Movable.is_true_of(self, guest: Layer, host: Layer) -> Bool {
  opaque
  (every address: u64 {
    if @has(address) {
      guest.lead(address) is some(middle)
        and middle.permissions == @guest
        and host.lead(middle.address) is some(end)
        and end.permissions == @host
        and every other: u64 { not share_memory(guest, host, address, other) }
    }
  }) and every mapping in guest.mappings { mapping.page is not :huge or not mapping.covers(@start) }
}

// Of the accesses that the guest allows, the host treats each at this address as `before` did.
pub spec fn treats_alike(
  host: Layer,
  address: u64,
  guest: Permissions,
  before: Permissions,
) -> Bool {
  every kind: Kind {
    if allows(guest, kind) {
      host.lead(address) is some(end) and allows(end.permissions, kind) == allows(before, kind)
    }
  }
}

pub spec fn Movable.keeps_fates_at(self, target: u64, host: Layer) -> Bool {
  every address: u64 {
    if target <= address < target + region_bytes { treats_alike(host, address, @guest, @host) }
  }
}

// The addresses that a layer maps, and the same again for each value of the permissions.
type Outline { mapped: Spans, with_permissions: List<Spans> }

spec fn Outline.is_of(self, layer: Layer) -> Bool {
  (every address: u64 {
    if @mapped.has(address) { layer.lead(address) is not none }
  })
    and @with_permissions.size == 8
    and every permissions, spans in @with_permissions {
      every address: u64 {
        if spans.has(address) {
          layer.lead(address) is some(lead) and lead.permissions == permissions
        }
      }
    }
}

fn Outline.of(layer: Layer) -> Outline {
  claim result.is_of(layer)

  var mapped = Spans.new(), with_permissions = List.filled(8, Spans.new())
  for mapping in layer.mappings {
    mapped.add(mapping.sources())
    with_permissions[mapping.permissions].add(mapping.sources())
  }

  Outline { mapped, with_permissions }
}

// With this, judging a region takes a few searches for each guest line in it, however many host
// lines those lead to.
pub type Survey {
  pub readonly guest: read Layer,
  pub readonly host: read Layer,
  moved: Set<u64>,
  guest_outline: Outline,
  host_outline: Outline,
  shared_memory: Spans,
}
  claim @guest_outline.is_of(@guest) and @host_outline.is_of(@host)
  claim sharing.are_all_in(@shared_memory, @guest, @host)

// `moved` has the starts of the regions whose moves have already been made in these layers.
pub fn Survey.new(layers: Layers, moved: [u64] = []) -> Survey {
  Survey {
    guest: layers.guest,
    host: layers.host,
    moved: Set.of(moved),
    guest_outline: Outline.of(layers.guest),
    host_outline: Outline.of(layers.host),
    shared_memory: sharing.find(layers.guest, layers.host),
  }
}

pub fn Survey.line_count(self) -> Int { @guest.mappings.size + @host.mappings.size }

pub fn Survey.judge(self, start: RegionStart) -> Movable fails Obstacle {
  claim if succeeds { result.start == start and result.is_true_of(@guest, @host) }

  // A region can't be moved twice, even if its target left it over small host pages, or none.
  if @moved.has(start) { fail :already_large }

  region = span_from(start)
  if not @guest_outline.mapped.has_all(region) { fail :not_mapped }
  lines = @guest.meeting(region)
  targets = lines.map(mapping => mapping.within(region).targets())
  if not targets.all(span => @host_outline.mapped.has_all(span)) { fail :not_mapped }

  in_guest = lines[0]
  in_host = @host.find(in_guest.apply(start)) else panic("the host maps the region")
  if not @guest_outline.with_permissions[in_guest.permissions].has_all(region)
      or not targets.all(
        span => @host_outline.with_permissions[in_host.permissions].has_all(span)
      ) {
    fail :mixed_permissions
  }

  // A large guest page has the whole region, and leads it to an aligned 2M of the host's.
  if in_guest.page is not :small and in_host.page is not :small { fail :already_large }
  if in_guest.page is :huge { fail :in_huge_page }
  if targets.any(span => @shared_memory.has_any(span)) { fail :shared_memory }
  Movable { start, guest: in_guest.permissions, host: in_host.permissions }
}

// How a target would change the fate of an access.
pub table Clash     | label: Str {
  not_mapped        | "not mapped by the host"
  other_permissions | "different host permissions"
}

// The host has to treat each access at the target as it did before. It never sees those that the
// guest refuses, so its mappings there don't matter for them.
pub fn Survey.judge_target(self, region: Movable, target: Target) fails Clash {
  claim if succeeds { region.keeps_fates_at(target, @host) }

  if region.guest == 0 { return }

  page = span_from(target)
  if not @host_outline.mapped.has_all(page) { fail :not_mapped }
  allowed = region.guest & region.host
  if @host.meeting(page).any(mapping => region.guest & mapping.permissions != allowed) {
    fail :other_permissions
  }
}

// What `--each` works with: the mappings, the tables that were built from them, and one walker.
import ./destinations { outcome_of }
import ./layers { Layers }
import ./mappings
import ./memory { BuildError, GuestTables, HostTables, Memory }
import ./paging { Access, Outcome }
import ./shortcuts { Shortcuts }
import ./walker { Walker }

pub type Listing { layers: Layers, guest: GuestTables, host: HostTables, walker: Walker }
  claim @guest.tables.mappings == @layers.guest.mappings
    and @host.tables.mappings == @layers.host.mappings
  claim @walker.is_true_to(Memory { guest: @guest, host: @host })

pub fn Listing.new(take layers: Layers, shortcuts: Shortcuts, max_tables: Int) -> Listing
    fails BuildError {
  guest = GuestTables.build(layers.guest, layers.host, layers.tables_start, max_tables)
  host = HostTables.build(layers.host, max_tables)
  walker = Walker(shortcuts)
  prove walker.is_true_to(Memory { guest, host })
  Listing { layers, guest, host, walker }
}

// Returns an access's result, and how many reads its walk took.
pub fn Listing.walk(edit self, access: Access) -> (Outcome, Int) {
  claim result.0 == mappings.translate(@layers.guest, @layers.host, access)

  outcome = mappings.translate(@layers.guest, @layers.host, access)
  proof destinations.outcome_is_translation(@layers.guest, @layers.host, access)
  (outcome, checked_walk(edit @walker, Memory { guest: @guest, host: @host }, access, outcome))
}

// Returns how many reads the walk took. `expected` is what the mappings say. The walk is proved to
// agree, but it's still compared.
fn checked_walk(edit walker: Walker, memory: Memory, access: Access, expected: Outcome) -> Int {
  proved require walker.is_true_to(memory)
  proved require expected
    == outcome_of(memory.guest.tables.mappings, memory.host.tables.mappings, access)
  claim walker.is_true_to(memory)
  claim walker.reads.total == old walker.reads.total + result

  before = walker.reads.total
  if walker.translate(memory, access) != expected { panic("a walk disagrees with the mappings") }
  walker.reads.total - before
}

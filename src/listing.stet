// What `--each` works with: the mappings, the tables that were built from them, and one walker.
import ./experiment { Experiment }
import ./layers { Layers }
import ./mappings
import ./memory { BuildError, GuestTables, HostTables, Memory }
import ./paging { Access, Outcome }
import ./shortcuts { Shortcuts }
import ./targets

pub type Listing { layers: Layers, guest: GuestTables, host: HostTables, experiment: Experiment }
  claim @guest.tables.mappings == @layers.guest.mappings
    and @host.tables.mappings == @layers.host.mappings
  claim @experiment.walker.is_true_to(Memory { guest: @guest, host: @host })

pub fn Listing.new(take layers: Layers, shortcuts: Shortcuts, max_tables: Int) -> Listing
    fails BuildError {
  guest = GuestTables.build(layers.guest, layers.host, layers.tables_start, max_tables)
  host = HostTables.build(layers.host, max_tables)
  experiment = Experiment(shortcuts)
  prove experiment.walker.is_true_to(Memory { guest, host })
  Listing { layers, guest, host, experiment }
}

// Returns an access's result, and how many reads its walk took.
pub fn Listing.walk(edit self, access: Access) -> (Outcome, Int) {
  claim result.0 == mappings.translate(@layers.guest, @layers.host, access)

  outcome = mappings.translate(@layers.guest, @layers.host, access)
  proof targets.outcome_is_translation(@layers.guest, @layers.host, access)
  (outcome, @experiment.run(Memory { guest: @guest, host: @host }, access, outcome))
}

// What `--each` works with: the mappings, the tables that were built from them, and one walker.
import ./experiment { Experiment }
import ./mapping_file { MappingFile }
import ./mappings
import ./memory { BuildError, GuestTables, HostTables, Memory }
import ./paging { Access, Outcome }
import ./shortcuts { Shortcuts }
import ./targets

pub type Listing { file: MappingFile, guest: GuestTables, host: HostTables, experiment: Experiment }
  claim @guest.tables.mappings == @file.guest.mappings
    and @host.tables.mappings == @file.host.mappings
  claim @experiment.walker.is_true_to(Memory { guest: @guest, host: @host })

pub fn Listing.new(take file: MappingFile, shortcuts: Shortcuts, max_tables: Int) -> Listing
    fails BuildError {
  require file.moves.is_empty()

  guest = GuestTables.build(file.guest, file.host, file.tables_start, max_tables)
  host = HostTables.build(file.host, max_tables)
  experiment = Experiment(shortcuts)
  prove experiment.walker.is_true_to(Memory { guest, host })
  Listing { file, guest, host, experiment }
}

// Returns an access's result, and how many reads its walk took.
pub fn Listing.walk(edit self, access: Access) -> (Outcome, Int) {
  claim result.0 == mappings.translate(@file.guest, @file.host, access)

  outcome = mappings.translate(@file.guest, @file.host, access)
  proof targets.outcome_is_translation(@file.guest, @file.host, access)
  (outcome, @experiment.run(Memory { guest: @guest, host: @host }, access, outcome))
}

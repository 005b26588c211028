// nestwalk MAPPINGS [TRACE]
//
// Exits with 1 for a mistake in an input, with 2 for a wrong option or a file that can't be read or
// written, with 141 if the output of --each is closed early, and otherwise with 0. A fault is a
// result like any other.
import cli
import cores
import io
import system
import ./layers { Layers }
import ./listing { Listing }
import ./loader
import ./machine { Machine }
import ./mapping_file
import ./memory { BuildError }
import ./moves
import ./paging { Access }
import ./pieces { Pieces }
import ./plan
import ./relay
import ./report
import ./shortcuts { Shortcuts }
import ./store { SlotCount }
import ./study { Study }
import ./syntax { BadLine, Input }
import ./trace

// Walks a guest's and its host's page tables for each access in a trace, and counts the memory
// reads. A store has N slots for each level, where N is a power of two, or 0 to turn it off.
data Options {
  mappings: cli.File,                // lines such as: guest 0x400000 0x200000 64K 4K r-x
  trace: cli.FileOrDash?,            // lines such as: r 0x400123 (standard input if it's left out)
  each: Bool,                        // list each access's result and reads, instead of the report
  plan: AtLeastOne?,                 // choose N regions to move to 2M pages, instead of the report
  tlb: SlotCount = 64,               // slots for whole translations
  guest_walk: SlotCount = 16,        // slots for the upper levels of guest walks
  nested_tlb: SlotCount = 16,        // slots for host translations
  host_walk: SlotCount = 16,         // slots for the upper levels of host walks
  max_tables: AtLeastOne = 262_144,  // the most tables that one layer may need
} where plan is none or not each, "--plan can't be used with --each"

Options is cli.Cli { mappings as "MAPPINGS", trace as "TRACE" }

type AtLeastOne = Int where it >= 1, "must be at least 1"

fn Options.shortcuts(self) -> Shortcuts {
  Shortcuts { tlb: @tlb, guest_walk: @guest_walk, nested_tlb: @nested_tlb, host_walk: @host_walk }
}

fn Options.name_of(self, input: Input) -> Text {
  match input {
    :mappings => @mappings.text()
    :trace => @trace?.text() else "-"
  }
}

data TraceIsNoFile {}

fn read_mappings(options: Options) -> Layers {
  moves.make(mapping_file.parse(io.read(options.mappings.path())), options.max_tables)
}

fn each_access<E>(file: cli.FileOrDash?, visit: fn(Access) fails E) {
  var line_number = 0
  io.reader_or_stdin(file?.path()).each_line(line => {
    line_number += 1
    if trace.parse_line(line, line_number) is some(access) { visit(access) }
  })
}

fn list_accesses(options: Options) {
  var listing = Listing(read_mappings(options), options.shortcuts(), options.max_tables)
  io.with_stdout(print => each_access(options.trace, access => {
    (outcome, reads) = listing.walk(access)
    print(report.access_line(access, outcome, reads))
  }))
}

fn load_machine(options: Options) -> Machine {
  if Pieces.open_large_file(options.mappings.path()) is some(input)
      and loader.load(input, options.max_tables) is some(loaded) {
    return Machine(loaded.guest, loaded.host, loaded.tables_start, options.max_tables)
  }

  Machine.of(read_mappings(options), options.max_tables)
}

fn explore(options: Options) {
  machine = load_machine(options)
  input = Pieces.open(options.trace?.path())
  found = relay.run(Study(machine, options.shortcuts()), input, cores.count())
  io.write_stdout(report.summary(found))
}

fn print_plan(options: Options, most_moves: AtLeastOne) {
  path = options.trace?.path() else fail TraceIsNoFile {}
  input = Pieces.open_to_reread(path) else fail TraceIsNoFile {}
  contents = io.read(options.mappings.path())
  io.write_stdout(plan.make(contents, input, most_moves, options.shortcuts(), options.max_tables))
}

fn run(options: Options) {
  if options.plan is some(most_moves) { return print_plan(options, most_moves) }
  if options.each { list_accesses(options) } else { explore(options) }
}

fn report_mistake(message: Str) -> u8 { io.report(1, "nestwalk: {system.unquoted_line(message)}") }

fn main() -> u8 {
  options = cli.read<Options>("nestwalk") catch e { return cli.report(e) }
  run(options) catch failure {
    return match failure {
      BadLine(bad) => report_mistake("{options.name_of(bad.input)}:{bad.number}: {bad.problem}")
      BuildError(error) => report_mistake("{options.name_of(:mappings)}: {error}")
      TraceIsNoFile(_) => io.report(2, "nestwalk: --plan needs TRACE to be an ordinary file")
      io.Error(error) => io.report(2, "nestwalk: {error}")
    }
  }

  0
}

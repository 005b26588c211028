// nestwalk MAPPINGS [TRACE]
//
// Exits with 1 for a mistake in an input, with 2 for a wrong option or a file that can't be read or
// written, and otherwise with 0. A fault is a result like any other.
import cli
import io
import system
import ./mapping_file { MappingFile }
import ./mappings
import ./paging { Access }
import ./report
import ./syntax { BadLine }
import ./trace

// Translates a trace of accesses through a guest's mappings and then its host's.
data Options {
  mappings: cli.File,      // lines such as: guest 0x400000 0x200000 64K 4K r-x
  trace: cli.FileOrDash?,  // lines such as: r 0x400123 (standard input if it's left out)
}

Options is cli.Cli { mappings as "MAPPINGS", trace as "TRACE" }

data BadInput { message: Text }

fn bad_line_in(name: Str, bad: BadLine) -> BadInput {
  BadInput { message: "{name}:{bad.number}: {bad.problem}" }
}

fn read_mappings(file: cli.File) -> MappingFile {
  mapping_file.parse(io.read(file.path())) catch BadLine(bad) { fail bad_line_in(file.text(), bad) }
}

fn each_access<E>(file: cli.FileOrDash?, visit: fn(Access) fails E) {
  var line_number = 0
  io.reader_or_stdin(file?.path()).each_line(line => {
    line_number += 1
    found = trace.parse_line(line, line_number) catch bad {
      fail bad_line_in(file?.text() else "-", bad)
    }

    if found is some(access) { visit(access) }
  })
}

fn run(options: Options) {
  file = read_mappings(options.mappings)
  io.with_stdout(print => {
    each_access(options.trace, access => {
      print(report.access_line(access, mappings.translate(file.guest, file.host, access)))
    })
  })
}

fn main() -> u8 {
  options = cli.read<Options>("nestwalk") catch e { return cli.report(e) }
  run(options) catch failure {
    return match failure {
      BadInput(bad) => io.report(1, "nestwalk: {system.unquoted_line(bad.message)}")
      io.Error(error) => io.report(2, "nestwalk: {error}")
    }
  }

  0
}

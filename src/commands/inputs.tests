// How the command reads its two inputs: in pieces, however they were saved, and as they change.
import sim
import system { Fs }
import server/scenarios { CommandResult, main_host, run_command, write_file }
import ../main { mistake, with_tool }
import ./samples {
  bad_access, long_comment, movable_mappings, sample_mappings, sample_trace, two_regions,
}

test "a long trace is read in pieces, with no line lost, split or misnumbered" with scenarios {
  long = "\u{feff}" + "x 0x400123\n".repeat(13_000) + "#{"-".repeat(300_000)}\r\n\nw 400000"
  with_tool(() => {
    write_file("long", long)
    write_file("wrong", "{long}\n\u{feff}r 0\nr\n")
    counted = "Accesses: 13,001 (13,000 translated, 1 refused by the guest, 0 by the host)\n"
    expect run_command("map long").stdout.starts_with(counted)
    expect run_command("map", input: long).stdout.starts_with(counted)
    expect run_command("map wrong") == mistake("wrong:13004: {bad_access}")
  })
}

test "a large mapping file gives the same report, and its mistakes are still placed"
    with scenarios {
  large = "{"# {"-".repeat(97)}\n".repeat(1400)}{sample_mappings}\n"
  with_tool(() => {
    write_file("large", large)
    write_file("twice", "{large}guest 401000 0 4K 4K r\n")
    expect run_command("large trace") == run_command("map trace")
    expect run_command("twice trace") == mistake("twice:1406: 0x401000 is also mapped by line 1401")

    expect run_command("large trace --max-tables 4").stderr
      == "nestwalk: large: one layer needs 5 tables, which is over --max-tables\n"
  })
}

test "a mapping file may start with a byte-order mark" with scenarios {
  with_tool(() => {
    write_file("marked", "\u{feff}# Saved by an editor that marks UTF-8.\n{sample_mappings}")
    expect run_command("marked trace") == run_command("map trace")
  })
}

test "a tables line is followed in files with byte-order marks and CR LF" with scenarios {
  mappings = """
    guest 400000 5000 8K 4K rw
    host 0 40000000 2M 4K rwx
    host 200000 80000000 2M 2M r
    tables 200000

    """
  expected = """
    r 0x400010 -> 0x40005010 (20 reads)
    w 0x401ff8 -> 0x40006ff8 (5 reads)
    r 0x402000 -> guest fault: not mapped (1 read)

    """
  with_tool(() => {
    write_file("vm.map", "\u{feff}" + mappings.replace("\n", "\r\n"))
    write_file("vm.trace", "\u{feff}r 400010\r\nw 401FF8\r\nr 402000")
    expect run_command("--each --nested-tlb 0 --host-walk 0 vm.map vm.trace")
      == CommandResult { stdout: expected }
  })
}

// Ways of saving a file that leave it looking the same.
data Saving { has_mark: Bool, line_end: Text, blank: Text, ends_last_line: Bool, is_large: Bool }

fn Saving.of(self, text: Str) -> Text {
  padding = if @is_large { long_comment } else { "" }
  lines = "{padding}{text}{if @ends_last_line { "\n" } else { "" }}"
  "{if @has_mark { "\u{feff}" } else { "" }}{lines.replace("\n", @line_end).replace(" ", @blank)}"
}

test "how the inputs were saved changes nothing that's printed" with scenarios {
  saving = Saving {
    has_mark: each(false, true),
    line_end: each("\n", "\r\n"),
    blank: each(" ", "\t"),
    ends_last_line: each(false, true),
    is_large: each(false, true),
  }

  with_tool(() => {
    write_file("saved.map", saving.of(sample_mappings))
    write_file("saved.trace", saving.of(sample_trace))
    for option in ["", " --each"] {
      expect run_command("saved.map saved.trace{option}") == run_command("map trace{option}")
    }
  })
}

const stray_return = "a carriage return doesn't end a line: use LF or CR LF"

test "a trace's text after a carriage return is a mistake, even in a comment" with scenarios {
  listed = "r 0x400000 -> 0x400000 (13 reads)\nw 0x401008 -> 0x401008 (2 reads)\n"
  accesses =
    "r 400000\r\n# two of them\r\r\nw 401008 # fine\r \t\r\nr 402000 # lost\rw 403000\nr 404000\n"
  with_tool(() => {
    write_file("vm.map", two_regions)
    expect run_command("vm.map", input: "# trace\rr 400000\rw 400010\r")
      == mistake("-:1: {stray_return}")

    write_file("vm.map", two_regions.replace("\n", "\r\n") + "# the end\r")
    expect run_command("--each vm.map", input: accesses)
      == CommandResult { ..mistake("-:4: {stray_return}"), stdout: listed }
  })
}

test "a move after a comment and a carriage return is a mistake" with scenarios {
  with_tool(() => {
    write_file("vm.map", "{two_regions.trim_end()} # the host\rmove 400000\r")
    expect run_command("--each vm.map", input: "r 400000\n") == mistake("vm.map:2: {stray_return}")
  })
}

// Puts a carriage return and a few more bytes into a line, often at its end. Returns the new text,
// and the line's number if anything but blanks now follows the carriage return.
fn with_return(text: Str) -> (Text, Int?) {
  var lines = text.lines().map(line => "{line}")
  at = Sim.below(lines.size)
  cut = sim.one_of([lines[at].size, Sim.below(lines[at].size + 1)])
  added = List.filled_by(Sim.below(4), _ => sim.one_of([" ", "\t", "\r", "\u{c}", "#", "r 0"]))
  rest = added.join("") + lines[at][cut..]
  lines[at] = "{lines[at][..cut]}\r{rest}"
  is_blank = rest.bytes.all(byte => byte is ' ' | '\t' | '\r')
  (lines.join("\n"), if is_blank { none } else { at + 1 })
}

test "wherever a carriage return is in a trace, only blanks may follow it" (is_large: Bool)
    with scenarios {
  // There are enough lines for the vector code to take most of them.
  accesses = "{sample_trace}\n# a comment\n\n".repeat(40)
  (changed, bad_line) = with_return(accesses)
  padding = if is_large { long_comment } else { "\n" }
  (option, name) =
    sim.one_of([("", "-"), ("", "t"), ("--each", "-"), ("--each", "t"), ("--plan 1", "t")])
  with_tool(() => {
    write_file("t", padding + changed)
    result = run_command("{option} map {name}", input: padding + changed)

    // It's as if there were no carriage return, or as if the trace ended before a bad line.
    write_file("t", accesses.lines().first_items((bad_line else Int.max_value()) - 1).join("\n"))
    clean = run_command("{option} map t")
    if bad_line is some(number) {
      stdout = if option == "--each" { clean.stdout } else { "" }
      expect result == CommandResult { ..mistake("{name}:{number + 1}: {stray_return}"), stdout }
    } else {
      expect result == clean
    }
  })
}

test "wherever a carriage return is in the mappings, only blanks may follow it" (is_large: Bool)
    with scenarios {
  // The quick reader only takes a file with no moves, and leaves its last lines to the plain one.
  last_line = sim.one_of(["tables 0x1000", "move 0x600000"])
  mappings = "{movable_mappings}\n# a comment that's long enough to keep the others from the end\n{last_line}"
  (changed, bad_line) = with_return(mappings)
  padding = if is_large { long_comment } else { "\n" }
  command = "{sim.one_of(["", "", "--each", "--plan 1"])} vm.map trace"
  with_tool(() => {
    write_file("vm.map", padding + changed)
    result = run_command(command)
    if bad_line is some(number) {
      expect result == mistake("vm.map:{number + 1}: {stray_return}")
    } else {
      write_file("vm.map", mappings)
      expect result == run_command(command) and result.exit_code == 0
    }
  })
}

fn rename(from: Path, to: Path) {
  main_host().edit_disk(disk => {
    with Fs = edit disk { expect Fs.rename(:path(from), :path(to)) is :done }
  })
}

test "an input that's replaced by a rename during a run is read as all old or all new"
    with scenarios {
  command = "{each("", "--each", "--plan 1")} map trace"

  // The added line is as long as the last, so the new file is still valid if cut to the old size.
  (name, text, added): (Path, Str, Str) =
    each(("map", two_regions, "guest 0 0 4K 4K rwx\n"), ("trace", sample_trace, "r 0400000\n"))
  old_text = each("", long_comment) + text
  with_tool(() => {
    write_file("{name}", added + old_text)
    with_new = run_command(command)
    write_file("{name}", old_text)
    with_old = run_command(command)
    expect with_old != with_new

    // The rename comes just before each of the run's file operations in turn.
    var operation = 1
    loop {
      write_file("{name}", old_text)
      write_file("new", added + old_text)
      (result, renamed) = sim.pause_at_file_operation(
        operation,
        1m,
        () => run_command(command),
        _ => rename("new", name),
      )
      expect result == with_old or result == with_new
      if renamed is none { break }
      operation += 1
    }
  })
}

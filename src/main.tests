// Runs the real main on a simulated machine. These tests are of its options and exit codes, and
// those in commands/ use the same helpers for the rest.
import server/scenarios { CommandResult, run_command, write_file }
import ./commands/samples { bad_access, sample_mappings, sample_trace }

pub fn with_tool(scene: fn()) {
  files = [
    ("map", sample_mappings),
    ("trace", sample_trace),
    ("bad", "\nguest 0 0 4K 3K r"),
    ("cramped", "guest 0 0 4K 4K r\nhost 0 0 4K 4K r"),
  ]
  scenarios.run(main, autostart: false, files: files.map(x => (x.0, x.1.bytes)), scene)
}

pub fn run_on(options: Str, mappings: Str, accesses: Str) -> CommandResult {
  write_file("vm.map", mappings)
  write_file("vm.trace", accesses)
  run_command("{options} vm.map vm.trace")
}

pub fn mistake(message: Str) -> CommandResult {
  CommandResult { exit_code: 1, stderr: "nestwalk: {message}\n" }
}

test "a mistake is reported with its place and its exit code" with scenarios {
  with_tool(() => {
    expect run_command("bad trace") == mistake("bad:2: a page size is 4K, 2M or 1G")
    expect run_command("map", input: "\n\nr\n") == mistake("-:3: {bad_access}")

    expect run_command("map x")
      == CommandResult { exit_code: 2, stderr: "nestwalk: \"x\": no such file or folder\n" }
    expect run_command("").exit_code == 2
  })
}

test "each option sizes its own store" with scenarios {
  (option, reads) =
    each(("", 24), ("tlb", 0), ("guest-walk", 5), ("nested-tlb", 4), ("host-walk", 9))
  flags = ["tlb", "guest-walk", "nested-tlb", "host-walk"].map(
    name => "--{name} {if name == option { 512 } else { 0 }}"
  )
  with_tool(() => {
    result = run_command("map --each {flags.join(" ")}", input: "r 401000\nr 401000")
    expect result.stdout.ends_with("({reads} reads)\n")
    expect run_command("map trace --tlb {each(3, -1, 131_072)}").exit_code == 2
  })
}

test "tables that can't be built are refused before any access" with scenarios {
  with_tool(() => {
    expect run_command("map trace --max-tables 4")
      == mistake("map: one layer needs 5 tables, which is over --max-tables")

    expect run_command("cramped trace") == mistake(
      "cramped: the guest's tables need 4 pages that the host maps as readable, but have 1"
    )
  })
}

test "empty mappings need 1 page" with scenarios {
  with_tool(() => {
    write_file("vm.map", "")
    expect run_command("vm.map", input: "r 400000\n") == mistake(
      "vm.map: the guest's tables need 1 page that the host maps as readable, but have 0"
    )
  })
}

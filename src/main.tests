// These tests run the real main on a simulated machine.
import server/scenarios { CommandResult, run_command }

const sample_mappings = """
  guest 0x400000 0x100000 8K 4K r-x
  guest 0x600000 0x200000 2M 2M rw-
  guest 0x800000 0x900000 4K 4K rw-
  host  0x0      0x40000000 2M 4K rwx
  host  0x200000 0x80000000 2M 2M r--
  """

const sample_trace = """
  x 0x400123
  x 0x400456
  x 0x401000
  r 0x6abcde
  w 0x400000  # The guest forbids this,
  w 0x600000  # and the host forbids this.
  r 0x0
  r 0x800010
  """

fn with_tool(scene: fn()) {
  files = [("map", sample_mappings), ("trace", sample_trace), ("bad", "\nguest 0 0 4K 3K r")]
  scenarios.run(main, autostart: false, files: files.map(x => (x.0, x.1.bytes)), scene)
}

test "each access is listed with its result" with scenarios {
  expected = """
    x 0x400123 -> 0x40100123
    x 0x400456 -> 0x40100456
    x 0x401000 -> 0x40101000
    r 0x6abcde -> 0x800abcde
    w 0x400000 -> guest fault: not allowed
    w 0x600000 -> host fault: not allowed at 0x200000
    r 0x0 -> guest fault: not mapped
    r 0x800010 -> host fault: not mapped at 0x900010

    """
  with_tool(() => {
    expect run_command("map trace") == CommandResult { stdout: expected }
    expect run_command(each("map", "map -"), input: sample_trace).stdout == expected
  })
}

test "a mistake is reported with its place and its exit code" with scenarios {
  with_tool(() => {
    expect run_command("bad trace")
      == CommandResult { exit_code: 1, stderr: "nestwalk: bad:2: a page size is 4K, 2M or 1G\n" }
    expect run_command("map", input: "\n\nr\n") == CommandResult {
      exit_code: 1,
      stderr: "nestwalk: -:3: expected r, w or x, and a hexadecimal address of at most 64 bits\n",
    }

    expect run_command("map x")
      == CommandResult { exit_code: 2, stderr: "nestwalk: \"x\": no such file or folder\n" }
    expect run_command("").exit_code == 2
  })
}

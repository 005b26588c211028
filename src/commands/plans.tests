// What `--plan` chooses and prints, and that it keeps its promise.
import server/scenarios { CommandResult, run_command }
import ../benches { Slots }
import ../main { mistake, run_on, with_tool }
import ../mapping_file
import ../model
import ../moves
import ../syntax { BadLine }
import ../worlds { World }
import ./samples {
  bad_access, movable_mappings, nearly_full_mappings, no_shortcuts, rented_mappings, rented_trace,
  two_regions, varied_mappings,
}

// The report's total with shortcuts, as it's printed.
fn reported_total(options: Str, mappings: Str, accesses: Str) -> Text? {
  reported = run_on(options, mappings, accesses).stdout
  total_row = try reported.lines().first_where(line => line.starts_with("  total"))
  total_row.words().get(3)
}

test "a plan chooses the region with the most reads after shortcuts" with scenarios {
  accesses = "r 600000\n".repeat(6)
    + List.filled_by(10, n => "r {(0x40_0000 + n * 0x3_1000).hex(1)}\n").join("")
    + "r 800000\n"
  expected = """
    move 0x400000  # 10 accesses, 24 reads
    # not chosen: 6 accesses, 11 reads
    # not mapped: 1 access, 4 reads
    # total: 17 accesses, 39 reads
    # after the moves: 17 reads, 56.4% removed

    """
  with_tool(() => {
    expect run_on("--plan 1", movable_mappings, accesses) == CommandResult { stdout: expected }
  })
}

test "a plan gives a tie to the lower address, and lists each reason in order" with scenarios {
  accesses = """
    r 600000
    r 400000
    r 200000
    x 200000
    r 800000
    r 800000000000
    r a00000
    r c00000
    r e00000
    r 40000000

    """
  expected = """
    move 0x200000  # 2 accesses, 44 reads
    move 0x400000  # 1 access, 24 reads
    # not chosen: 1 access, 24 reads
    # not mapped: 2 accesses, 24 reads
    # mixed permissions: 1 access, 24 reads
    # already large: 1 access, 18 reads
    # in a 1G page: 1 access, 14 reads
    # shared: 1 access, 24 reads
    # total: 10 accesses, 196 reads
    # after the moves: 179 reads, 8.7% removed

    """
  with_tool(() => {
    expect run_on("--plan 2 {no_shortcuts}", varied_mappings, accesses)
      == CommandResult { stdout: expected }
  })
}

test "a plan starts from the moves already made, and may have none to add" with scenarios {
  mappings = "{movable_mappings}move 0x400000  # from an earlier plan\n"
  expected = """
    # not mapped: 1 access, 4 reads
    # already large: 2 accesses, 10 reads
    # total: 3 accesses, 14 reads
    # nothing to move

    """
  with_tool(() => {
    expect run_on("--plan 8", mappings, "r 400000\nw 5fffff\nr 800000\n")
      == CommandResult { stdout: expected }
    expect run_on("--plan 8", mappings, "")
      == CommandResult { stdout: "# total: 0 accesses, 0 reads\n# nothing to move\n" }
  })
}

test "a plan counts a region that was moved to a target as already large" with scenarios {
  mappings = "{rented_mappings}move 0x400000 to 0xc00000\n"
  expected = """
    move 0x600000  # 3 accesses, 9 reads
    # not chosen: 1 access, 4 reads
    # not mapped: 1 access, 4 reads
    # already large: 3 accesses, 14 reads
    # total: 8 accesses, 31 reads
    # after the moves: 26 reads, 16.1% removed

    """
  with_tool(() => {
    expect run_on("--plan 1", mappings, rented_trace) == CommandResult { stdout: expected }
    expect reported_total("", mappings + expected, rented_trace) == "26"

    // Written out, the first would have mixed permissions and the second wouldn't be mapped.
    odd_targets = """
      guest 0 0 2M 4K r
      guest 200000 200000 2M 4K -
      host 0 0 5M 4K r
      host 500000 500000 1M 4K rw
      move 0 to 400000
      move 200000 to 600000

      """
    expect run_on("--plan 1", odd_targets, "r 0\nr 200000").stdout
      .starts_with("# already large: 2 accesses,")
  })
}

test "a plan starts with an empty line just if the mappings don't end in a line feed"
    with scenarios {
  (ending, start) = each(
    ("  # large pages", "\n"),
    ("", "\n"),
    ("\r", "\n"),
    ("\n ", "\n"),
    ("\n", ""),
    ("\r\n", ""),
  )
  mappings = rented_mappings.trim_end() + ending
  expected = """
    {start}move 0x400000  # 3 accesses, 16 reads
    # not chosen: 4 accesses, 13 reads
    # not mapped: 1 access, 4 reads
    # total: 8 accesses, 33 reads
    # after the moves: 28 reads, 15.2% removed

    """
  with_tool(() => {
    expect run_on("--plan 1", mappings, rented_trace) == CommandResult { stdout: expected }
    expect reported_total("", mappings + expected, rented_trace) == "28"
    expect run_on("--plan 1", mappings, "")
      == CommandResult { stdout: "{start}# total: 0 accesses, 0 reads\n# nothing to move\n" }
  })
}

test "a plan needs a count, an ordinary file and no --each" with scenarios {
  no_file = "nestwalk: --plan needs TRACE to be an ordinary file\n"
  with_tool(() => {
    for operand in ["", " -", " ."] {
      expect run_command("--plan 1 map{operand}", input: "r 400000\n")
        == CommandResult { exit_code: 2, stderr: no_file }
    }

    for arguments in ["1 --each map trace", "0 map trace", "-1 map trace", "1 map missing"] {
      expect run_command("--plan {arguments}") is CommandResult { exit_code: 2, stdout: "", .. }
    }
  })
}

test "a plan that adds reads says so" with scenarios {
  with_tool(() => {
    options = "--plan 1 --guest-walk 1 --nested-tlb 1"
    result = run_on(options, "guest 0 0 4M 4K r\nhost 0 0 8M 2M r  # no line end", "r 0\nr 200000")
    expect result.stdout.ends_with("10 reads\n# after the moves: 11 reads, -10.0% removed\n")
  })
}

test "a plan can add reads over 1G host pages" with scenarios {
  expected = """
    move 0x0  # 1 access, 6 reads
    # not chosen: 1 access, 2 reads
    # total: 2 accesses, 8 reads
    # after the moves: 9 reads, -12.5% removed

    """
  with_tool(() => {
    expect run_on("--plan 1", "guest 0 0 2G 4K rw\nhost 0 0 2G 1G rwx\n", "r 0\nr 200000\n")
      == CommandResult { stdout: expected }
  })
}

test "a guest that maps all its memory a second time has nothing to move" with scenarios {
  direct_map = "guest ffff888000000000 0 16M 2M rw\n"
  expected = "# shared: 1 access, 13 reads\n# total: 1 access, 13 reads\n# nothing to move\n"
  with_tool(() => {
    expect run_on("--plan 1", two_regions + direct_map, "r 400000")
      == CommandResult { stdout: expected }
    expect run_on("--plan 1", two_regions, "r 400000").stdout.starts_with("move 0x400000 ")
  })
}

test "no plan is printed if its moves can't all be made" with scenarios {
  with_tool(() => {
    expect run_on("--plan 1", nearly_full_mappings, "r 200000\nr 400000").exit_code == 0
    full = run_on("--plan 2", nearly_full_mappings, "r 200000\nr 400000")
    expect full is CommandResult { exit_code: 1, stdout: "", .. }
      and full.stderr.contains("no room")

    // The fresh page is the host's first beyond 512G, so it takes two more tables.
    mappings = "guest 0 0 2M 4K r\nhost 0 0 4M 2M r\nhost 7fffe00000 400000 2M 2M r\n"
    expect run_on("--plan 1 --max-tables 5", mappings, "r 0")
      == mistake("vm.map: one layer needs 6 tables, which is over --max-tables")
  })
}

test "a plan reads a long trace in pieces, both times, and places its mistakes" with scenarios {
  long = "\u{feff}" + "r 0x600000\n".repeat(13_000) + "r 400000"
  expected = """
    move 0x600000  # 13,000 accesses, 11 reads
    move 0x400000  # 1 access, 5 reads
    # total: 13,001 accesses, 16 reads
    # after the moves: 12 reads, 25.0% removed

    """
  with_tool(() => {
    expect run_on("--plan 9", movable_mappings, long) == CommandResult { stdout: expected }
    expect run_on("--plan 9", movable_mappings, "{long}\nr\n")
      == mistake("vm.trace:13002: {bad_access}")
  })
}

const three_regions = "guest 200000 200000 6M 4K rw\nhost 0 40000000 8M 4K rwx"
const three_regions_trace = "r 200000\nw 400000\nr 401000\nw 402000\nr 600000\nx 600000\n"

test "a plan is tried on mappings with a byte-order mark and CR LF line ends" with scenarios {
  mappings = "\u{feff}" + "{three_regions}\n".replace("\n", "\r\n")
  expected = """
    move 0x200000  # 1 access, 13 reads
    move 0x400000  # 3 accesses, 9 reads
    # not chosen: 2 accesses, 6 reads
    # total: 6 accesses, 28 reads
    # after the moves: 18 reads, 35.7% removed

    """
  with_tool(() => {
    expect run_on("--plan 2", mappings, three_regions_trace) == CommandResult { stdout: expected }
  })
}

test "a plan is tried on mappings whose last line has no line feed" with scenarios {
  after_return = """

    move 0x200000  # 1 access, 13 reads
    # not chosen: 5 accesses, 15 reads
    # total: 6 accesses, 28 reads
    # after the moves: 25 reads, 10.7% removed

    """
  after_move = """

    move 0x200000  # 1 access, 13 reads
    move 0x400000  # 3 accesses, 9 reads
    # already large: 2 accesses, 3 reads
    # total: 6 accesses, 25 reads
    # after the moves: 15 reads, 40.0% removed

    """
  no_moves = "\n# not mapped: 1 access, 9 reads\n# total: 1 access, 9 reads\n# nothing to move\n"
  with_tool(() => {
    expect run_on("--plan 1", "{three_regions}\r", three_regions_trace)
      == CommandResult { stdout: after_return }
    expect run_on("--plan 3", "{three_regions}\nmove 600000  # moved before", three_regions_trace)
      == CommandResult { stdout: after_move }
    expect run_on("--plan 1", three_regions, "r 0\n") == CommandResult { stdout: no_moves }
  })
}

test "a mistake in either pass of a plan names its own input" with scenarios {
  full = "guest 200000 200000 2M 4K rw\nhost 0 0 4M 4K rwx\nhost fffffffff000 400000 4K 4K r\n"
  with_tool(() => {
    expect run_on("--plan 1", "{three_regions}\n", "r 200000\nr\n")
      == mistake("vm.trace:2: {bad_access}")
    expect run_on("--plan 1", full, "r 200000\n")
      == mistake("vm.map: no room for 1 fresh 2M page above the guest-physical memory that's named")
  })
}

// The number before " read" in each line of a plan that has one.
fn reads_in(plan_text: Str) -> List<Int> {
  plan_text.lines().filter_map(line => {
    (before, after) = line.cut_text(" read")
    _ = try after
    (try before.words().last()).replace(",", "").to_int()
  })
}

// The first target that the program accepts for a region that can be moved, if there is one.
fn first_target(world: World) -> Map<u64, u64> {
  start =
    world.regions().first_where(first => model.obstacle(world, first) is none) else return Map()
  for number in 0..20 {
    targets = Map.of_pairs([(start, u64(number) << 21)])
    _ = moves.make(
      mapping_file.parse(target_lines(targets) + world.mapping_text()),
      100,
    ) catch BadLine(_) {
      continue
    }

    return targets
  }

  Map()
}

fn target_lines(targets: Map<u64, u64>) -> Text {
  targets.map((start, target) => "move {start.hex(1)} to {target.hex(1)}\n").join("")
}

test "plan after plan adds up to the report's total, and keeps its promise" (
  seed: u32,
  slots: [Slots; 4],
  has_target: Bool,
  ends_in_comment: Bool,
) with scenarios {
  (given, shortcuts) = (World.of_regions(seed), benches.shortcuts_of(slots))
  targets = if has_target { first_target(given) } else { Map<u64, u64>() }
  world = model.with_targets(given, targets)
  options = "--max-tables 100 --tlb {shortcuts.tlb} --guest-walk {shortcuts.guest_walk} "
    + "--nested-tlb {shortcuts.nested_tlb} --host-walk {shortcuts.host_walk}"
  with_tool(() => {
    var mappings = target_lines(targets) + given.mapping_text()
    var total = model.trace_reads(world, shortcuts).sum()
    if ends_in_comment { mappings += "# with no line end" }
    for count in [1, 2] {
      printed = run_on("--plan {count} {options}", mappings, world.trace_text()).stdout
      var rows = reads_in(printed)
      promised = if printed.trim_prefix("\n").starts_with("move") {
        rows.pop()
      } else {
        some(total)
      }

      expect rows.pop() == total and rows.sum() == total

      mappings += printed
      starts = mapping_file.parse(mappings).moves.map(move => move.start)
      moved = model.with_moves(world, starts.filter(start => not targets.has(start)))
      total = model.trace_reads(moved, shortcuts).sum()
      expect promised == total
      expect reported_total(options, mappings, world.trace_text()) == total.with_commas()
    }
  })
}

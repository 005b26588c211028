// Runs the real main on a simulated machine. These tests are of its options and exit codes, and
// those in commands/ use the same helpers for the rest.
import server/scenarios { CommandResult, run_command, write_file }
import ./benches { Slots }
import ./model
import ./worlds { World }
import ./commands/samples {
  bad_access, movable_mappings, nearly_full_mappings, no_shortcuts, rented_mappings, rented_trace,
  sample_mappings, sample_trace, two_regions, varied_mappings,
}

pub fn with_tool(scene: fn()) {
  files = [
    ("map", sample_mappings),
    ("trace", sample_trace),
    ("bad", "\nguest 0 0 4K 3K r"),
    ("cramped", "guest 0 0 4K 4K r\nhost 0 0 4K 4K r"),
  ]
  scenarios.run(main, autostart: false, files: files.map(x => (x.0, x.1.bytes)), scene)
}

pub fn run_on(options: Str, mappings: Str, accesses: Str) -> CommandResult {
  write_file("vm.map", mappings)
  write_file("vm.trace", accesses)
  run_command("{options} vm.map vm.trace")
}

pub fn mistake(message: Str) -> CommandResult {
  CommandResult { exit_code: 1, stderr: "nestwalk: {message}\n" }
}

test "each access is listed with its result and its reads" with scenarios {
  expected = """
    x 0x400123 -> 0x40100123 (12 reads)
    x 0x400456 -> 0x40100456 (0 reads)
    x 0x401000 -> 0x40101000 (2 reads)
    r 0x6abcde -> 0x800abcde (2 reads)
    w 0x400000 -> guest fault: not allowed (1 read)
    w 0x600000 -> host fault: not allowed at 0x200000 (1 read)
    r 0x0 -> guest fault: not mapped (1 read)
    r 0x800010 -> host fault: not mapped at 0x900010 (4 reads)

    """
  with_tool(() => {
    expect run_command("map trace --each") == CommandResult { stdout: expected }
    expect run_command(each("map --each", "map - --each"), input: sample_trace).stdout == expected
  })
}

test "1G pages are walked in both halves of the guest's addresses" with scenarios {
  mappings = """
    guest 0 0 2G 1G rw
    guest ffffffffc0000000 80000000 1G 1G rx
    host 0 100000000 1G 1G rwx
    host 80000000 200000000 1G 1G r

    """
  accesses = """
    r 123
    w 3fffffff
    r 40000000
    r ffffffffffffffff
    x ffffffffc0000000
    r 800000000000

    """
  expected = """
    r 0x123 -> 0x100000123 (4 reads)
    w 0x3fffffff -> 0x13fffffff (0 reads)
    r 0x40000000 -> host fault: not mapped at 0x40000000 (2 reads)
    r 0xffffffffffffffff -> 0x23fffffff (3 reads)
    x 0xffffffffc0000000 -> host fault: not allowed at 0x80000000 (1 read)
    r 0x800000000000 -> guest fault: not mapped (0 reads)

    """
  with_tool(() => {
    write_file("vm.map", mappings)
    expect run_command("--each vm.map", input: accesses) == CommandResult { stdout: expected }
  })
}

test "a mistake is reported with its place and its exit code" with scenarios {
  with_tool(() => {
    expect run_command("bad trace") == mistake("bad:2: a page size is 4K, 2M or 1G")
    expect run_command("map", input: "\n\nr\n") == mistake("-:3: {bad_access}")

    expect run_command("map x")
      == CommandResult { exit_code: 2, stderr: "nestwalk: \"x\": no such file or folder\n" }
    expect run_command("").exit_code == 2
  })
}

test "each option sizes its own store" with scenarios {
  (option, reads) =
    each(("", 24), ("tlb", 0), ("guest-walk", 5), ("nested-tlb", 4), ("host-walk", 9))
  flags = ["tlb", "guest-walk", "nested-tlb", "host-walk"].map(
    name => "--{name} {if name == option { 512 } else { 0 }}"
  )
  with_tool(() => {
    result = run_command("map --each {flags.join(" ")}", input: "r 401000\nr 401000")
    expect result.stdout.ends_with("({reads} reads)\n")
    expect run_command("map trace --tlb {each(3, -1, 131_072)}").exit_code == 2
  })
}

test "tables that can't be built are refused before any access" with scenarios {
  with_tool(() => {
    expect run_command("map trace --max-tables 4")
      == mistake("map: one layer needs 5 tables, which is over --max-tables")

    expect run_command("cramped trace") == mistake(
      "cramped: the guest's tables need 4 pages that the host maps as readable, but have 1"
    )
  })
}

test "the whole report" with scenarios {
  expected = """
    Accesses: 8 (4 translated, 2 refused by the guest, 2 by the host)

    Reads by level                    no shortcuts  per access  with shortcuts  per access
      L4 guest                                   8       1.000               1       0.125
      L3 guest                                   8       1.000               1       0.125
      L2 guest                                   8       1.000               5       0.625
      L1 guest                                   5       0.625               4       0.500
      L4 host, finding a guest table            29       3.625               1       0.125
      L3 host, finding a guest table            29       3.625               1       0.125
      L2 host, finding a guest table            29       3.625               1       0.125
      L1 host, finding a guest table            29       3.625               5       0.625
      L4 host, finding the data                  6       0.750               0       0.000
      L3 host, finding the data                  6       0.750               0       0.000
      L2 host, finding the data                  6       0.750               2       0.250
      L1 host, finding the data                  3       0.375               2       0.250
      total                                    166      20.750              23       2.875

    Reads by page size   accesses  no shortcuts  per access  with shortcuts  per access
      guest 4K, host 4K         3            72      24.000              14       4.667
      guest 2M, host 2M         1            18      18.000               2       2.000
      guest faults              2            35      17.500               2       1.000
      host faults               2            41      20.500               5       2.500
      total                     8           166      20.750              23       2.875

    Shortcuts, best first                                 reads  per access  removed
      tlb 64, guest-walk 16, nested-tlb 16, host-walk 16     23       2.875    86.1%
      guest-walk 16, nested-tlb 16, host-walk 16             24       3.000    85.5%
      tlb 64, guest-walk 16, host-walk 16                    24       3.000    85.5%
      tlb 64, nested-tlb 16, host-walk 16                    39       4.875    76.5%
      tlb 64, guest-walk 16, nested-tlb 16                   45       5.625    72.9%
      guest-walk 16                                          53       6.625    68.1%
      host-walk 16                                           67       8.375    59.6%
      nested-tlb 16                                          79       9.875    52.4%
      tlb 64                                                142      17.750    14.5%
      none                                                  166      20.750     0.0%

    Reads per access, best pages first  tables  no shortcuts  removed  with shortcuts  removed
      guest up to 2M, host up to 2M          8        16.750    19.3%           2.000    30.4%
      guest up to 2M, host up to 1G          8        16.750    19.3%           2.000    30.4%
      guest up to 1G, host up to 2M          8        16.750    19.3%           2.000    30.4%
      guest up to 1G, host up to 1G          8        16.750    19.3%           2.000    30.4%
      guest up to 4K, host up to 2M          9        17.750    14.5%           2.125    26.1%
      guest up to 4K, host up to 1G          9        17.750    14.5%           2.125    26.1%
      as given                               9        20.750     0.0%           2.875     0.0%
      guest up to 2M, host up to 4K         10        21.000    -1.2%           3.125    -8.7%
      guest up to 1G, host up to 4K         10        21.000    -1.2%           3.125    -8.7%
      guest up to 4K, host up to 4K         11        22.250    -7.2%           3.375   -17.4%

    """
  with_tool(() => {
    expect run_command("map trace") == CommandResult { stdout: expected }
    expect run_command("map", input: "# nothing\n")
      == CommandResult { stdout: "The trace has no accesses.\n" }
  })
}

test "the report leaves out stores that are off, and sizes that need too many tables"
    with scenarios {
  expected = """
    Accesses: 5 (2 translated, 1 refused by the guest, 2 by the host)

    Reads by level                    no shortcuts  per access  with shortcuts  per access
      L4 guest                                   5       1.000               5       1.000
      L3 guest                                   5       1.000               5       1.000
      L2 guest                                   5       1.000               5       1.000
      L1 guest                                   0       0.000               0       0.000
      L4 host, finding a guest table            15       3.000               1       0.200
      L3 host, finding a guest table            15       3.000               1       0.200
      L2 host, finding a guest table            15       3.000               1       0.200
      L1 host, finding a guest table            15       3.000              15       3.000
      L4 host, finding the data                  4       0.800               0       0.000
      L3 host, finding the data                  4       0.800               0       0.000
      L2 host, finding the data                  4       0.800               1       0.200
      L1 host, finding the data                  3       0.600               3       0.600
      total                                     90      18.000              37       7.400

    Reads by page size   accesses  no shortcuts  per access  with shortcuts  per access
      guest 2M, host 4K         2            38      19.000              17       8.500
      guest faults              1            15      15.000               6       6.000
      host faults               2            37      18.500              14       7.000
      total                     5            90      18.000              37       7.400

    Shortcuts, best first   reads  per access  removed
      host-walk 16             37       7.400    58.9%
      tlb 64, host-walk 16     37       7.400    58.9%
      none                     90      18.000     0.0%
      tlb 64                   90      18.000     0.0%

    Reads per access, best pages first  tables  no shortcuts  removed  with shortcuts  removed
      as given                               7        18.000     0.0%           7.400     0.0%
      guest up to 2M, host up to 2M          8        18.000     0.0%           7.400     0.0%
      guest up to 2M, host up to 1G          7        18.000     0.0%           7.400     0.0%
      guest up to 1G, host up to 2M          8        18.000     0.0%           7.400     0.0%
      guest up to 1G, host up to 1G          7        18.000     0.0%           7.400     0.0%
      guest up to 4K, host up to 1G         15        22.600   -25.6%           9.400   -27.0%
      guest up to 4K, host up to 2M         16        22.800   -26.7%           9.600   -29.7%
    Not tried: host pages up to 4K: one layer needs 517 tables, which is over --max-tables

    """
  with_tool(() => {
    write_file(
      "vm.map",
      "guest 0 0 16M 2M rw\nhost 0 0 16K 4K r\nhost 40000000 40000000 1G 1G rwx\n",
    )
    options = "--max-tables 100 --guest-walk 0 --nested-tlb 0"
    expect run_command("{options} vm.map", input: "r 0\nr 3000\nw 1000\nr 200000\nx 0\n")
      == CommandResult { stdout: expected }
  })
}

test "a trace of comments and blank lines has no accesses" with scenarios {
  with_tool(() => {
    write_file("vm.map", two_regions)
    expect run_command("vm.map", input: "# nothing yet\n\n")
      == CommandResult { stdout: "The trace has no accesses.\n" }
  })
}

test "a tiny increase in reads is 0.0% removed, with no sign" with scenarios {
  expected = """
    Accesses: 91 (91 translated, 0 refused by the guest, 0 by the host)

    Reads by level                    no shortcuts  per access  with shortcuts  per access
      L4 guest                                  91       1.000              91       1.000
      L3 guest                                  91       1.000              91       1.000
      L2 guest                                  91       1.000              91       1.000
      L1 guest                                  91       1.000              91       1.000
      L4 host, finding a guest table           364       4.000             364       4.000
      L3 host, finding a guest table           364       4.000             364       4.000
      L2 host, finding a guest table           364       4.000             364       4.000
      L1 host, finding a guest table           364       4.000             364       4.000
      L4 host, finding the data                 91       1.000              91       1.000
      L3 host, finding the data                 91       1.000              91       1.000
      L2 host, finding the data                 91       1.000              91       1.000
      L1 host, finding the data                 90       0.989              90       0.989
      total                                  2,183      23.989           2,183      23.989

    Reads by page size   accesses  no shortcuts  per access  with shortcuts  per access
      guest 4K, host 4K        90         2,160      24.000           2,160      24.000
      guest 4K, host 2M         1            23      23.000              23      23.000
      total                    91         2,183      23.989           2,183      23.989

    Shortcuts, best first  reads  per access  removed
      none                 2,183      23.989     0.0%

    Reads per access, best pages first  tables  no shortcuts  removed  with shortcuts  removed
      guest up to 2M, host up to 2M          6        15.000    37.5%          15.000    37.5%
      guest up to 2M, host up to 1G          6        15.000    37.5%          15.000    37.5%
      guest up to 1G, host up to 2M          6        15.000    37.5%          15.000    37.5%
      guest up to 1G, host up to 1G          6        15.000    37.5%          15.000    37.5%
      guest up to 4K, host up to 2M          8        19.000    20.8%          19.000    20.8%
      guest up to 4K, host up to 1G          8        19.000    20.8%          19.000    20.8%
      guest up to 2M, host up to 4K         10        19.000    20.8%          19.000    20.8%
      guest up to 1G, host up to 4K         10        19.000    20.8%          19.000    20.8%
      as given                              11        23.989     0.0%          23.989     0.0%
      guest up to 4K, host up to 4K         12        24.000     0.0%          24.000     0.0%

    """
  with_tool(() => {
    write_file("vm.map", "{two_regions.replace("16M", "6M")}host 600000 600000 2M 2M rwx\n")
    expect run_command("{no_shortcuts} vm.map", input: "r 400000\n".repeat(90) + "r 600000\n")
      == CommandResult { stdout: expected }
  })
}

test "empty mappings need 1 page" with scenarios {
  with_tool(() => {
    write_file("vm.map", "")
    expect run_command("vm.map", input: "r 400000\n") == mistake(
      "vm.map: the guest's tables need 1 page that the host maps as readable, but have 0"
    )
  })
}

// The report's total with shortcuts, as it's printed.
fn reported_total(options: Str, mappings: Str, accesses: Str) -> Text? {
  reported = run_on(options, mappings, accesses).stdout
  total_row = try reported.lines().first_where(line => line.starts_with("  total"))
  total_row.words().get(3)
}

test "a plan chooses the region with the most reads after shortcuts" with scenarios {
  accesses = "r 600000\n".repeat(6)
    + List.filled_by(10, n => "r {(0x40_0000 + n * 0x3_1000).hex(1)}\n").join("")
    + "r 800000\n"
  expected = """
    move 0x400000  # 10 accesses, 24 reads
    # not chosen: 6 accesses, 11 reads
    # not mapped: 1 access, 4 reads
    # total: 17 accesses, 39 reads
    # after the moves: 17 reads, 56.4% removed

    """
  with_tool(() => {
    expect run_on("--plan 1", movable_mappings, accesses) == CommandResult { stdout: expected }
  })
}

test "a plan gives a tie to the lower address, and lists each reason in order" with scenarios {
  accesses = """
    r 600000
    r 400000
    r 200000
    x 200000
    r 800000
    r 800000000000
    r a00000
    r c00000
    r e00000
    r 40000000

    """
  expected = """
    move 0x200000  # 2 accesses, 44 reads
    move 0x400000  # 1 access, 24 reads
    # not chosen: 1 access, 24 reads
    # not mapped: 2 accesses, 24 reads
    # mixed permissions: 1 access, 24 reads
    # already large: 1 access, 18 reads
    # in a 1G page: 1 access, 14 reads
    # shared: 1 access, 24 reads
    # total: 10 accesses, 196 reads
    # after the moves: 179 reads, 8.7% removed

    """
  with_tool(() => {
    expect run_on("--plan 2 {no_shortcuts}", varied_mappings, accesses)
      == CommandResult { stdout: expected }
  })
}

test "a plan starts from the moves already made, and may have none to add" with scenarios {
  mappings = "{movable_mappings}move 0x400000  # from an earlier plan\n"
  expected = """
    # not mapped: 1 access, 4 reads
    # already large: 2 accesses, 10 reads
    # total: 3 accesses, 14 reads
    # nothing to move

    """
  with_tool(() => {
    expect run_on("--plan 8", mappings, "r 400000\nw 5fffff\nr 800000\n")
      == CommandResult { stdout: expected }
    expect run_on("--plan 8", mappings, "")
      == CommandResult { stdout: "# total: 0 accesses, 0 reads\n# nothing to move\n" }
  })
}

test "a plan counts a region that was moved to a target as already large" with scenarios {
  mappings = "{rented_mappings}move 0x400000 to 0xc00000\n"
  expected = """
    move 0x600000  # 3 accesses, 9 reads
    # not chosen: 1 access, 4 reads
    # not mapped: 1 access, 4 reads
    # already large: 3 accesses, 14 reads
    # total: 8 accesses, 31 reads
    # after the moves: 26 reads, 16.1% removed

    """
  with_tool(() => {
    expect run_on("--plan 1", mappings, rented_trace) == CommandResult { stdout: expected }
    expect reported_total("", mappings + expected, rented_trace) == "26"

    // Written out, the first would have mixed permissions and the second wouldn't be mapped.
    odd_targets = """
      guest 0 0 2M 4K r
      guest 200000 200000 2M 4K -
      host 0 0 5M 4K r
      host 500000 500000 1M 4K rw
      move 0 to 400000
      move 200000 to 600000

      """
    expect run_on("--plan 1", odd_targets, "r 0\nr 200000").stdout
      .starts_with("# already large: 2 accesses,")
  })
}

test "a plan starts with an empty line just if the mappings don't end in a line feed"
    with scenarios {
  (ending, start) = each(
    ("  # large pages", "\n"),
    ("", "\n"),
    ("\r", "\n"),
    ("\n ", "\n"),
    ("\n", ""),
    ("\r\n", ""),
  )
  mappings = rented_mappings.trim_end() + ending
  expected = """
    {start}move 0x400000  # 3 accesses, 16 reads
    # not chosen: 4 accesses, 13 reads
    # not mapped: 1 access, 4 reads
    # total: 8 accesses, 33 reads
    # after the moves: 28 reads, 15.2% removed

    """
  with_tool(() => {
    expect run_on("--plan 1", mappings, rented_trace) == CommandResult { stdout: expected }
    expect reported_total("", mappings + expected, rented_trace) == "28"
    expect run_on("--plan 1", mappings, "")
      == CommandResult { stdout: "{start}# total: 0 accesses, 0 reads\n# nothing to move\n" }
  })
}

test "a plan needs a count, an ordinary file and no --each" with scenarios {
  no_file = "nestwalk: --plan needs TRACE to be an ordinary file\n"
  with_tool(() => {
    for operand in ["", " -", " ."] {
      expect run_command("--plan 1 map{operand}", input: "r 400000\n")
        == CommandResult { exit_code: 2, stderr: no_file }
    }

    for arguments in ["1 --each map trace", "0 map trace", "-1 map trace", "1 map missing"] {
      expect run_command("--plan {arguments}") is CommandResult { exit_code: 2, stdout: "", .. }
    }
  })
}

test "a plan that adds reads says so" with scenarios {
  with_tool(() => {
    options = "--plan 1 --guest-walk 1 --nested-tlb 1"
    result = run_on(options, "guest 0 0 4M 4K r\nhost 0 0 8M 2M r  # no line end", "r 0\nr 200000")
    expect result.stdout.ends_with("10 reads\n# after the moves: 11 reads, -10.0% removed\n")
  })
}

test "a plan can add reads over 1G host pages" with scenarios {
  expected = """
    move 0x0  # 1 access, 6 reads
    # not chosen: 1 access, 2 reads
    # total: 2 accesses, 8 reads
    # after the moves: 9 reads, -12.5% removed

    """
  with_tool(() => {
    expect run_on("--plan 1", "guest 0 0 2G 4K rw\nhost 0 0 2G 1G rwx\n", "r 0\nr 200000\n")
      == CommandResult { stdout: expected }
  })
}

test "no plan is printed if its moves can't all be made" with scenarios {
  with_tool(() => {
    expect run_on("--plan 1", nearly_full_mappings, "r 200000\nr 400000").exit_code == 0
    full = run_on("--plan 2", nearly_full_mappings, "r 200000\nr 400000")
    expect full is CommandResult { exit_code: 1, stdout: "", .. }
      and full.stderr.contains("no room")

    // The fresh page is the host's first beyond 512G, so it takes two more tables.
    mappings = "guest 0 0 2M 4K r\nhost 0 0 4M 2M r\nhost 7fffe00000 400000 2M 2M r\n"
    expect run_on("--plan 1 --max-tables 5", mappings, "r 0")
      == mistake("vm.map: one layer needs 6 tables, which is over --max-tables")
  })
}

test "a plan reads a long trace in pieces, both times, and places its mistakes" with scenarios {
  long = "\u{feff}" + "r 0x600000\n".repeat(13_000) + "r 400000"
  expected = """
    move 0x600000  # 13,000 accesses, 11 reads
    move 0x400000  # 1 access, 5 reads
    # total: 13,001 accesses, 16 reads
    # after the moves: 12 reads, 25.0% removed

    """
  with_tool(() => {
    expect run_on("--plan 9", movable_mappings, long) == CommandResult { stdout: expected }
    expect run_on("--plan 9", movable_mappings, "{long}\nr\n")
      == mistake("vm.trace:13002: {bad_access}")
  })
}

// The number before " read" in each line of a plan that has one.
fn reads_in(plan_text: Str) -> List<Int> {
  plan_text.lines().filter_map(line => {
    (before, after) = line.cut_text(" read")
    _ = try after
    (try before.words().last()).replace(",", "").to_int()
  })
}

// The first target that the program accepts for a region that can be moved, if there is one.
fn first_target(world: World) -> Map<u64, u64> {
  start =
    world.regions().first_where(first => model.obstacle(world, first) is none) else return Map()
  for number in 0..20 {
    targets = Map.of_pairs([(start, u64(number) << 21)])
    _ = moves.make(
      mapping_file.parse(target_lines(targets) + world.mapping_text()),
      100,
    ) catch BadLine(_) {
      continue
    }

    return targets
  }

  Map()
}

fn target_lines(targets: Map<u64, u64>) -> Text {
  targets.map((start, target) => "move {start.hex(1)} to {target.hex(1)}\n").join("")
}

test "plan after plan adds up to the report's total, and keeps its promise" (
  seed: u32,
  slots: [Slots; 4],
  has_target: Bool,
  ends_in_comment: Bool,
) with scenarios {
  (given, shortcuts) = (World.of_regions(seed), benches.shortcuts_of(slots))
  targets = if has_target { first_target(given) } else { Map<u64, u64>() }
  world = model.with_targets(given, targets)
  options = "--max-tables 100 --tlb {shortcuts.tlb} --guest-walk {shortcuts.guest_walk} "
    + "--nested-tlb {shortcuts.nested_tlb} --host-walk {shortcuts.host_walk}"
  with_tool(() => {
    var mappings = target_lines(targets) + given.mapping_text()
    var total = model.trace_reads(world, shortcuts).sum()
    if ends_in_comment { mappings += "# with no line end" }
    for count in [1, 2] {
      printed = run_on("--plan {count} {options}", mappings, world.trace_text()).stdout
      var rows = reads_in(printed)
      promised = if printed.trim_prefix("\n").starts_with("move") {
        rows.pop()
      } else {
        some(total)
      }

      expect rows.pop() == total and rows.sum() == total

      mappings += printed
      starts = mapping_file.parse(mappings).moves.map(move => move.start)
      moved = model.with_moves(world, starts.filter(start => not targets.has(start)))
      total = model.trace_reads(moved, shortcuts).sum()
      expect promised == total
      expect reported_total(options, mappings, world.trace_text()) == total.with_commas()
    }
  })
}

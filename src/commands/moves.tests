// What the command prints for mappings with moves, and then for moves that can't be made.
import server/scenarios { CommandResult, run_command, write_file }
import ../main { mistake, with_tool }
import ./samples {
  long_comment, movable_mappings, movable_trace, nearly_full_mappings, rented_mappings,
  rented_trace, two_regions, varied_mappings,
}

test "moved regions take fresh pages, lowest first, wherever their lines are" with scenarios {
  expected = """
    r 0x400010 -> 0x50400010 (10 reads)
    w 0x5ff008 -> 0x505ff008 (0 reads)
    x 0x500000 -> guest fault: not allowed (1 read)
    r 0x600123 -> 0x50600123 (2 reads)
    w 0x600123 -> host fault: not allowed at 0x1800123 (1 read)
    r 0x800000 -> host fault: not mapped at 0x1400000 (4 reads)

    """
  with_tool(() => {
    write_file("vm.map", "move 0x600000\n{movable_mappings}move 400000\n")
    expect run_command("--each vm.map", input: movable_trace) == CommandResult { stdout: expected }
  })
}

test "the report is that of the moved mappings, in a small file or a large one" with scenarios {
  expected = """
    Accesses: 6 (3 translated, 1 refused by the guest, 2 by the host)

    Reads by level                    no shortcuts  per access  with shortcuts  per access
      L4 guest                                   6       1.000               5       0.833
      L3 guest                                   6       1.000               5       0.834
      L2 guest                                   6       1.000               5       0.833
      L1 guest                                   1       0.167               1       0.167
      L4 host, finding a guest table            19       3.166              16       2.666
      L3 host, finding a guest table            19       3.167              16       2.667
      L2 host, finding a guest table            19       3.167              16       2.667
      L1 host, finding a guest table            19       3.166              16       2.666
      L4 host, finding the data                  5       0.834               4       0.667
      L3 host, finding the data                  5       0.833               4       0.667
      L2 host, finding the data                  5       0.833               4       0.666
      L1 host, finding the data                  2       0.334               2       0.334
      total                                    112      18.667              94      15.667

    Reads by page size   accesses  no shortcuts  per access  with shortcuts  per access
      guest 2M, host 4K         1            19      19.000              19      19.000
      guest 2M, host 2M         2            36      18.000              18       9.000
      guest faults              1            15      15.000              15      15.000
      host faults               2            42      21.000              42      21.000
      total                     6           112      18.667              94      15.667

    Shortcuts, best first  reads  per access  removed
      tlb 4                   94      15.667    16.1%
      none                   112      18.667     0.0%

    Reads per access, best pages first  tables  no shortcuts  removed  with shortcuts  removed
      guest up to 2M, host up to 2M          8        15.500    17.0%          13.000    17.0%
      guest up to 2M, host up to 1G          8        15.500    17.0%          13.000    17.0%
      guest up to 1G, host up to 2M          8        15.500    17.0%          13.000    17.0%
      guest up to 1G, host up to 1G          8        15.500    17.0%          13.000    17.0%
      as given                              12        18.667     0.0%          15.667     0.0%
      guest up to 4K, host up to 2M         10        18.833    -0.9%          18.833   -20.2%
      guest up to 4K, host up to 1G         10        18.833    -0.9%          18.833   -20.2%
      guest up to 2M, host up to 4K         13        19.000    -1.8%          19.000   -21.3%
      guest up to 1G, host up to 4K         13        19.000    -1.8%          19.000   -21.3%
      guest up to 4K, host up to 4K         15        23.167   -24.1%          23.167   -47.9%

    """
  padding = each("", long_comment)
  with_tool(() => {
    write_file("vm.map", "{padding}{movable_mappings}move 0x400000\n")
    options = "--tlb 4 --guest-walk 0 --nested-tlb 0 --host-walk 0"
    expect run_command("{options} vm.map", input: movable_trace)
      == CommandResult { stdout: expected }
  })
}

test "a move with a target changes the guest alone" with scenarios {
  expected = """
    r 0x400010 -> 0x40c00010 (11 reads)
    w 0x400018 -> 0x40c00018 (0 reads)
    w 0x5ff008 -> 0x40dff008 (2 reads)
    x 0x500000 -> guest fault: not allowed (1 read)
    x 0x600123 -> 0x40601123 (5 reads)

    """
  with_tool(() => {
    write_file("vm.map", "{rented_mappings}move 0x400000 to 0xc00000\n")
    expect run_command("--each vm.map", input: "r 400010\nw 400018\nw 5ff008\nx 500000\nx 600123\n")
      == CommandResult { stdout: expected }
  })
}

test "two regions may swap their memory" with scenarios {
  expected = """
    r 0x400010 -> 0x600010 (11 reads)
    w 0x7ffff8 -> 0x5ffff8 (3 reads)
    r 0x400018 -> 0x600018 (0 reads)
    x 0x600000 -> guest fault: not allowed (1 read)

    """
  with_tool(() => {
    write_file("vm.map", "{two_regions}move 400000 to 600000\nmove 600000 to 400000\n")
    expect run_command("--each vm.map", input: "r 400010\nw 7ffff8\nr 400018\nx 600000\n")
      == CommandResult { stdout: expected }
  })
}

test "both forms of move may be mixed, in a small file or a large one" with scenarios {
  listed = """
    r 0x400010 -> 0x40c00010 (11 reads)
    w 0x5ff008 -> 0x40dff008 (2 reads)
    x 0x500000 -> guest fault: not allowed (1 read)
    x 0x600123 -> 0x50200123 (2 reads)
    r 0x7ff000 -> 0x503ff000 (0 reads)
    w 0x600123 -> guest fault: not allowed (1 read)
    r 0x800040 -> 0x50400040 (2 reads)
    r 0xa00000 -> 0x40100000 (4 reads)

    """
  reported = """
    Accesses: 8 (6 translated, 2 refused by the guest, 0 by the host)

    Reads by level                    no shortcuts  per access  with shortcuts  per access
      L4 guest                                   8       1.000               7       0.875
      L3 guest                                   8       1.000               7       0.875
      L2 guest                                   8       1.000               7       0.875
      L1 guest                                   1       0.125               1       0.125
      L4 host, finding a guest table            25       3.125              22       2.750
      L3 host, finding a guest table            25       3.125              22       2.750
      L2 host, finding a guest table            25       3.125              22       2.750
      L1 host, finding a guest table            25       3.125              22       2.750
      L4 host, finding the data                  6       0.750               5       0.625
      L3 host, finding the data                  6       0.750               5       0.625
      L2 host, finding the data                  6       0.750               5       0.625
      L1 host, finding the data                  3       0.375               3       0.375
      total                                    146      18.250             128      16.000

    Reads by page size   accesses  no shortcuts  per access  with shortcuts  per access
      guest 4K, host 4K         1            24      24.000              24      24.000
      guest 2M, host 4K         2            38      19.000              38      19.000
      guest 2M, host 2M         3            54      18.000              36      12.000
      guest faults              2            30      15.000              30      15.000
      total                     8           146      18.250             128      16.000

    Shortcuts, best first  reads  per access  removed
      tlb 4                  128      16.000    12.3%
      none                   146      18.250     0.0%

    Reads per access, best pages first  tables  no shortcuts  removed  with shortcuts  removed
      guest up to 2M, host up to 2M          7        14.750    19.2%          11.000    31.2%
      guest up to 2M, host up to 1G          7        14.750    19.2%          11.000    31.2%
      guest up to 1G, host up to 2M          7        14.750    19.2%          11.000    31.2%
      guest up to 1G, host up to 1G          7        14.750    19.2%          11.000    31.2%
      as given                              15        18.250     0.0%          16.000     0.0%
      guest up to 4K, host up to 2M         10        18.250     0.0%          18.250   -14.1%
      guest up to 4K, host up to 1G         10        18.250     0.0%          18.250   -14.1%
      guest up to 2M, host up to 4K         18        18.625    -2.1%          18.625   -16.4%
      guest up to 1G, host up to 4K         18        18.625    -2.1%          18.625   -16.4%
      guest up to 4K, host up to 4K         21        23.000   -26.0%          23.000   -43.8%

    """
  padding = each("", long_comment)
  first_moves = "move 800000\nmove 600000 to 1200000  # the host has a 2M page there\n"
  with_tool(() => {
    write_file("vm.map", "{padding}{first_moves}{rented_mappings}move 0x400000 to 0xc00000\n")
    expect run_command("--each vm.map", input: rented_trace) == CommandResult { stdout: listed }
    options = "--tlb 4 --guest-walk 0 --nested-tlb 0 --host-walk 0"
    expect run_command("{options} vm.map", input: rented_trace)
      == CommandResult { stdout: reported }
  })
}

test "a move that can't be made is a mistake, with its line and its reason" with scenarios {
  (address, reason) = each(
    ("0x800000", "not mapped"),
    ("0xa00000", "mixed permissions"),
    ("0xc00000", "already large"),
    ("0x40000000", "in a 1G page"),
    ("0xe00000", "shared"),
  )
  with_tool(() => {
    write_file("vm.map", "{varied_mappings}move {address}{each("", " to 0")}\n")
    expect run_command(each("vm.map", "vm.map --each"), input: "r 200000\n")
      == mistake("vm.map:13: {address} can't be moved: {reason}")
  })
}

test "moves that would pass an address limit are refused" with scenarios {
  with_tool(() => {
    write_file("vm.map", "{nearly_full_mappings}move 0x200000\nmove 0x400000\n")
    expect run_command("--each vm.map", input: "r 200000\n") == mistake(
      "vm.map: no room for 2 fresh 2M pages above the guest-physical memory that's named"
    )
  })
}

test "a move to a target that can't be made is a mistake, with its line and its reason"
    with scenarios {
  (lines, problem) = each(
    ("move 0x400000 to 0xc01000", "7: unaligned target: a 2M page starts at a multiple of 2M"),
    (
      "move 0x400000 to 0xc00000\nmove 0x400000",
      "8: repeated address: 0x400000 is also moved by line 7",
    ),
    ("move 0xa00000 to 0xc00000", "7: 0xa00000 can't be moved: not mapped"),
    ("move 0x400000 to 0x800000", "7: 0x400000 can't be moved to 0x800000: shared"),
  )
  with_tool(() => {
    write_file("vm.map", "{rented_mappings}{lines}\n")
    expect run_command("vm.map", input: "r 400000\n") == mistake("vm.map:{problem}")
  })
}

test "a later bad move doesn't come ahead of an earlier one" with scenarios {
  moves = "move 0\nmove 400000 to c01000\nmove 401000\nmove 600000 to 1000000000000\nmove 0\n"
  with_tool(() => {
    write_file("vm.map", two_regions + moves)
    expect run_command("vm.map", input: "r 400000\n")
      == mistake("vm.map:3: 0x0 can't be moved: not mapped")
  })
}

test "a bad mapping, or a line that can't be read, comes ahead of an earlier bad move"
    with scenarios {
  (line, problem) = each(
    ("guest 7ff000 0 8K 4K r", "0x7ff000 is also mapped by line 1"),
    ("move 1000 to zz", "unaligned address: a region starts at a multiple of 2M"),
  )
  with_tool(() => {
    write_file("vm.map", "{two_regions}move 0\n{line}\n")
    expect run_command("vm.map", input: "r 400000\n") == mistake("vm.map:4: {problem}")
  })
}

test "a shared target is blamed on the first line that causes sharing" with scenarios {
  with_tool(() => {
    write_file("vm.map", "{two_regions}move 400000 to 400000\nmove 600000 to 400000\n")
    expect run_command("vm.map", input: "r 400000\n")
      == mistake("vm.map:4: 0x600000 can't be moved to 0x400000: shared with line 3")

    moves = "move 400000 to e00000\nmove 600000 to a00000\nmove 800000 to e00000\n"
    write_file("vm.map", two_regions.replace("4M", "8M") + moves)
    expect run_command("vm.map", input: "r 400000\n")
      == mistake("vm.map:4: 0x600000 can't be moved to 0xa00000: shared")
  })
}

// What `--each` and the report print, for mappings that have no moves.
import server/scenarios { CommandResult, run_command, write_file }
import ../main { with_tool }
import ./samples { no_shortcuts, sample_trace, two_regions }

test "each access is listed with its result and its reads" with scenarios {
  expected = """
    x 0x400123 -> 0x40100123 (12 reads)
    x 0x400456 -> 0x40100456 (0 reads)
    x 0x401000 -> 0x40101000 (2 reads)
    r 0x6abcde -> 0x800abcde (2 reads)
    w 0x400000 -> guest fault: not allowed (1 read)
    w 0x600000 -> host fault: not allowed at 0x200000 (1 read)
    r 0x0 -> guest fault: not mapped (1 read)
    r 0x800010 -> host fault: not mapped at 0x900010 (4 reads)

    """
  with_tool(() => {
    expect run_command("map trace --each") == CommandResult { stdout: expected }
    expect run_command(each("map --each", "map - --each"), input: sample_trace).stdout == expected
  })
}

test "1G pages are walked in both halves of the guest's addresses" with scenarios {
  mappings = """
    guest 0 0 2G 1G rw
    guest ffffffffc0000000 80000000 1G 1G rx
    host 0 100000000 1G 1G rwx
    host 80000000 200000000 1G 1G r

    """
  accesses = """
    r 123
    w 3fffffff
    r 40000000
    r ffffffffffffffff
    x ffffffffc0000000
    r 800000000000

    """
  expected = """
    r 0x123 -> 0x100000123 (4 reads)
    w 0x3fffffff -> 0x13fffffff (0 reads)
    r 0x40000000 -> host fault: not mapped at 0x40000000 (2 reads)
    r 0xffffffffffffffff -> 0x23fffffff (3 reads)
    x 0xffffffffc0000000 -> host fault: not allowed at 0x80000000 (1 read)
    r 0x800000000000 -> guest fault: not mapped (0 reads)

    """
  with_tool(() => {
    write_file("vm.map", mappings)
    expect run_command("--each vm.map", input: accesses) == CommandResult { stdout: expected }
  })
}

test "the whole report" with scenarios {
  expected = """
    Accesses: 8 (4 translated, 2 refused by the guest, 2 by the host)

    Reads by level                    no shortcuts  per access  with shortcuts  per access
      L4 guest                                   8       1.000               1       0.125
      L3 guest                                   8       1.000               1       0.125
      L2 guest                                   8       1.000               5       0.625
      L1 guest                                   5       0.625               4       0.500
      L4 host, finding a guest table            29       3.625               1       0.125
      L3 host, finding a guest table            29       3.625               1       0.125
      L2 host, finding a guest table            29       3.625               1       0.125
      L1 host, finding a guest table            29       3.625               5       0.625
      L4 host, finding the data                  6       0.750               0       0.000
      L3 host, finding the data                  6       0.750               0       0.000
      L2 host, finding the data                  6       0.750               2       0.250
      L1 host, finding the data                  3       0.375               2       0.250
      total                                    166      20.750              23       2.875

    Reads by page size   accesses  no shortcuts  per access  with shortcuts  per access
      guest 4K, host 4K         3            72      24.000              14       4.667
      guest 2M, host 2M         1            18      18.000               2       2.000
      guest faults              2            35      17.500               2       1.000
      host faults               2            41      20.500               5       2.500
      total                     8           166      20.750              23       2.875

    Shortcuts, best first                                 reads  per access  removed
      tlb 64, guest-walk 16, nested-tlb 16, host-walk 16     23       2.875    86.1%
      guest-walk 16, nested-tlb 16, host-walk 16             24       3.000    85.5%
      tlb 64, guest-walk 16, host-walk 16                    24       3.000    85.5%
      tlb 64, nested-tlb 16, host-walk 16                    39       4.875    76.5%
      tlb 64, guest-walk 16, nested-tlb 16                   45       5.625    72.9%
      guest-walk 16                                          53       6.625    68.1%
      host-walk 16                                           67       8.375    59.6%
      nested-tlb 16                                          79       9.875    52.4%
      tlb 64                                                142      17.750    14.5%
      none                                                  166      20.750     0.0%

    Reads per access, best pages first  tables  no shortcuts  removed  with shortcuts  removed
      guest up to 2M, host up to 2M          8        16.750    19.3%           2.000    30.4%
      guest up to 2M, host up to 1G          8        16.750    19.3%           2.000    30.4%
      guest up to 1G, host up to 2M          8        16.750    19.3%           2.000    30.4%
      guest up to 1G, host up to 1G          8        16.750    19.3%           2.000    30.4%
      guest up to 4K, host up to 2M          9        17.750    14.5%           2.125    26.1%
      guest up to 4K, host up to 1G          9        17.750    14.5%           2.125    26.1%
      as given                               9        20.750     0.0%           2.875     0.0%
      guest up to 2M, host up to 4K         10        21.000    -1.2%           3.125    -8.7%
      guest up to 1G, host up to 4K         10        21.000    -1.2%           3.125    -8.7%
      guest up to 4K, host up to 4K         11        22.250    -7.2%           3.375   -17.4%

    """
  with_tool(() => {
    expect run_command("map trace") == CommandResult { stdout: expected }
    expect run_command("map", input: "# nothing\n")
      == CommandResult { stdout: "The trace has no accesses.\n" }
  })
}

test "the report leaves out stores that are off, and sizes that need too many tables"
    with scenarios {
  expected = """
    Accesses: 5 (2 translated, 1 refused by the guest, 2 by the host)

    Reads by level                    no shortcuts  per access  with shortcuts  per access
      L4 guest                                   5       1.000               5       1.000
      L3 guest                                   5       1.000               5       1.000
      L2 guest                                   5       1.000               5       1.000
      L1 guest                                   0       0.000               0       0.000
      L4 host, finding a guest table            15       3.000               1       0.200
      L3 host, finding a guest table            15       3.000               1       0.200
      L2 host, finding a guest table            15       3.000               1       0.200
      L1 host, finding a guest table            15       3.000              15       3.000
      L4 host, finding the data                  4       0.800               0       0.000
      L3 host, finding the data                  4       0.800               0       0.000
      L2 host, finding the data                  4       0.800               1       0.200
      L1 host, finding the data                  3       0.600               3       0.600
      total                                     90      18.000              37       7.400

    Reads by page size   accesses  no shortcuts  per access  with shortcuts  per access
      guest 2M, host 4K         2            38      19.000              17       8.500
      guest faults              1            15      15.000               6       6.000
      host faults               2            37      18.500              14       7.000
      total                     5            90      18.000              37       7.400

    Shortcuts, best first   reads  per access  removed
      host-walk 16             37       7.400    58.9%
      tlb 64, host-walk 16     37       7.400    58.9%
      none                     90      18.000     0.0%
      tlb 64                   90      18.000     0.0%

    Reads per access, best pages first  tables  no shortcuts  removed  with shortcuts  removed
      as given                               7        18.000     0.0%           7.400     0.0%
      guest up to 2M, host up to 2M          8        18.000     0.0%           7.400     0.0%
      guest up to 2M, host up to 1G          7        18.000     0.0%           7.400     0.0%
      guest up to 1G, host up to 2M          8        18.000     0.0%           7.400     0.0%
      guest up to 1G, host up to 1G          7        18.000     0.0%           7.400     0.0%
      guest up to 4K, host up to 1G         15        22.600   -25.6%           9.400   -27.0%
      guest up to 4K, host up to 2M         16        22.800   -26.7%           9.600   -29.7%
    Not tried: host pages up to 4K: one layer needs 517 tables, which is over --max-tables

    """
  with_tool(() => {
    write_file(
      "vm.map",
      "guest 0 0 16M 2M rw\nhost 0 0 16K 4K r\nhost 40000000 40000000 1G 1G rwx\n",
    )
    options = "--max-tables 100 --guest-walk 0 --nested-tlb 0"
    expect run_command("{options} vm.map", input: "r 0\nr 3000\nw 1000\nr 200000\nx 0\n")
      == CommandResult { stdout: expected }
  })
}

test "a trace of comments and blank lines has no accesses" with scenarios {
  with_tool(() => {
    write_file("vm.map", two_regions)
    expect run_command("vm.map", input: "# nothing yet\n\n")
      == CommandResult { stdout: "The trace has no accesses.\n" }
  })
}

test "a tiny increase in reads is 0.0% removed, with no sign" with scenarios {
  expected = """
    Accesses: 91 (91 translated, 0 refused by the guest, 0 by the host)

    Reads by level                    no shortcuts  per access  with shortcuts  per access
      L4 guest                                  91       1.000              91       1.000
      L3 guest                                  91       1.000              91       1.000
      L2 guest                                  91       1.000              91       1.000
      L1 guest                                  91       1.000              91       1.000
      L4 host, finding a guest table           364       4.000             364       4.000
      L3 host, finding a guest table           364       4.000             364       4.000
      L2 host, finding a guest table           364       4.000             364       4.000
      L1 host, finding a guest table           364       4.000             364       4.000
      L4 host, finding the data                 91       1.000              91       1.000
      L3 host, finding the data                 91       1.000              91       1.000
      L2 host, finding the data                 91       1.000              91       1.000
      L1 host, finding the data                 90       0.989              90       0.989
      total                                  2,183      23.989           2,183      23.989

    Reads by page size   accesses  no shortcuts  per access  with shortcuts  per access
      guest 4K, host 4K        90         2,160      24.000           2,160      24.000
      guest 4K, host 2M         1            23      23.000              23      23.000
      total                    91         2,183      23.989           2,183      23.989

    Shortcuts, best first  reads  per access  removed
      none                 2,183      23.989     0.0%

    Reads per access, best pages first  tables  no shortcuts  removed  with shortcuts  removed
      guest up to 2M, host up to 2M          6        15.000    37.5%          15.000    37.5%
      guest up to 2M, host up to 1G          6        15.000    37.5%          15.000    37.5%
      guest up to 1G, host up to 2M          6        15.000    37.5%          15.000    37.5%
      guest up to 1G, host up to 1G          6        15.000    37.5%          15.000    37.5%
      guest up to 4K, host up to 2M          8        19.000    20.8%          19.000    20.8%
      guest up to 4K, host up to 1G          8        19.000    20.8%          19.000    20.8%
      guest up to 2M, host up to 4K         10        19.000    20.8%          19.000    20.8%
      guest up to 1G, host up to 4K         10        19.000    20.8%          19.000    20.8%
      as given                              11        23.989     0.0%          23.989     0.0%
      guest up to 4K, host up to 4K         12        24.000     0.0%          24.000     0.0%

    """
  with_tool(() => {
    write_file("vm.map", "{two_regions.replace("16M", "6M")}host 600000 600000 2M 2M rwx\n")
    expect run_command("{no_shortcuts} vm.map", input: "r 400000\n".repeat(90) + "r 600000\n")
      == CommandResult { stdout: expected }
  })
}

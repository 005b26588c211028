// The text of the report, and of the list that `--each` prints.
import unicode { Align }
import ./findings { Findings, Group, LayoutCost, all_groups }
import ./paging { Access, Outcome, top_level }
import ./ratios
import ./reads { Purpose, Reads }
import ./syntax { address_text }

pub fn access_line(access: Access, outcome: Outcome, read_count: Int) -> Text {
  cost = read_count.with_noun("read", "reads")
  "{access.kind.letter} {address_text(access.address)} -> {outcome_text(outcome)} ({cost})\n"
}

fn outcome_text(outcome: Outcome) -> Text {
  match outcome {
    :reached(address) => address_text(address)
    :guest_fault(reason) => "guest fault: {reason.message}"
    :host_fault(reason, address) => "host fault: {reason.message} at {address_text(address)}"
  }
}

pub fn summary(found: Findings) -> Text {
  proved require found.is_consistent()

  if found.access_count() == 0 { return "The trace has no accesses.\n" }

  [
    outcomes(found),
    by_level(found),
    by_page_size(found),
    shortcut_ranking(found),
    page_size_ranking(found),
  ].join("\n")
}

fn outcomes(found: Findings) -> Text {
  guest = found.accesses_by_group[Group.guest_faults.position()]
  host = found.accesses_by_group[Group.host_faults.position()]
  "Accesses: {found.access_count().with_commas()} ({(found.access_count() - guest - host).with_commas()} translated, "
    + "{guest.with_commas()} refused by the guest, {host.with_commas()} by the host)\n"
}

const cost_headings: List<Text> = ["no shortcuts", "per access", "with shortcuts", "per access"]

fn by_level(found: Findings) -> Text {
  accesses = found.access_count()
  without = found.plain.reads
  using = found.helped.reads
  shares_without = ratios.shares(without.by_level, accesses)
  shares_using = ratios.shares(using.by_level, accesses)

  var rows = List<List<Text>>()
  for purpose in Purpose.all {
    for level in reverse 1..top_level + 1 {
      at = reads.position(purpose, level)
      rows.push([
        "L{level} {purpose.label}",
        without.by_level[at].with_commas(),
        ratios.text(shares_without[at]),
        using.by_level[at].with_commas(),
        ratios.text(shares_using[at]),
      ])
    }
  }

  rows.push(["total"] + cost_cells(without.total, using.total, accesses))
  format_table("Reads by level", cost_headings, rows)
}

fn by_page_size(found: Findings) -> Text {
  var rows = List<List<Text>>()
  for group in all_groups() {
    at = group.position()
    accesses = found.accesses_by_group[at]
    if accesses == 0 { continue }
    costs = cost_cells(found.plain.by_group[at], found.helped.by_group[at], accesses)
    rows.push([group_label(group), accesses.with_commas()] + costs)
  }

  total = cost_cells(found.plain.reads.total, found.helped.reads.total, found.access_count())
  rows.push(["total", found.access_count().with_commas()] + total)
  format_table("Reads by page size", ["accesses"] + cost_headings, rows)
}

fn group_label(group: Group) -> Text {
  match group {
    :pages(guest, host) => "guest {guest.label}, host {host.label}"
    :guest_faults => "guest faults"
    :host_faults => "host faults"
  }
}

// The sort is stable, so in a tie the mix with fewer shortcuts comes first.
fn shortcut_ranking(found: Findings) -> Text {
  var rows = List<List<Text>>()
  for (mix, cost) in found.mixes.sorted_by(pair => pair.1) {
    rows.push([
      mix.label(),
      cost.with_commas(),
      per_access(cost, found.access_count()),
      ratios.removed_text(found.plain.reads.total, cost),
    ])
  }

  format_table("Shortcuts, best first", ["reads", "per access", "removed"], rows)
}

// In a tie, the sizes that were given come first, and then the smaller ones.
fn page_size_ranking(found: Findings) -> Text {
  accesses = found.access_count()
  given = LayoutCost {
    tables: found.given_tables,
    without: found.plain.reads.total,
    using: found.helped.reads.total,
  }

  costs: List<(Text, LayoutCost)> = [("as given", given)] + found.resized.map(((sizes, cost)) => {
    ("guest up to {sizes.guest.label}, host up to {sizes.host.label}", cost)
  })

  var rows = List<List<Text>>()
  for (label, cost) in costs.sorted_by(pair => (pair.1.without, pair.1.using)) {
    rows.push([
      label,
      cost.tables.with_commas(),
      per_access(cost.without, accesses),
      ratios.removed_text(given.without, cost.without),
      per_access(cost.using, accesses),
      ratios.removed_text(given.using, cost.using),
    ])
  }

  headings: List<Text> = ["tables", "no shortcuts", "removed", "with shortcuts", "removed"]
  format_table("Reads per access, best pages first", headings, rows)
    + found.left_out.map(note => "Not tried: {note}\n").join("")
}

fn cost_cells(without: Int, using: Int, accesses: Int) -> List<Text> {
  [
    without.with_commas(),
    per_access(without, accesses),
    using.with_commas(),
    per_access(using, accesses),
  ]
}

fn per_access(read_count: Int, accesses: Int) -> Text {
  ratios.text(ratios.per_access(read_count, accesses))
}

// The title heads the first column, which names each row. The other columns hold numbers.
fn format_table(title: Str, headings: [Text], rows: [List<Text>]) -> Text {
  var lines: List<List<Text>> = [[title] + headings]
  for row in rows { lines.push(["  {row[0]}"] + row[1..]) }
  unicode.format_table(lines, [Align.left] + List.filled(headings.size, Align.right))
}

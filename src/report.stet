// The text that the command prints.
import unicode { Align }
import ./experiment { Experiment, Group, all_groups }
import ./explorer { Findings, Setup }
import ./layouts { Layout, as_given }
import ./paging { Access, Outcome, top_level }
import ./ratios
import ./reads { Purpose, Reads }
import ./shortcuts { Shortcuts }
import ./syntax { address_text }

pub fn access_line(access: Access, outcome: Outcome, read_count: Int) -> Text {
  cost = read_count.with_noun("read", "reads")
  "{access.kind.letter} {address_text(access.address)} -> {outcome_text(outcome)} ({cost})\n"
}

fn outcome_text(outcome: Outcome) -> Text {
  match outcome {
    :reached(address) => address_text(address)
    :guest_fault(reason) => "guest fault: {reason.message}"
    :host_fault(reason, address) => "host fault: {reason.message} at {address_text(address)}"
  }
}

pub fn summary(findings: Findings, shortcuts: Shortcuts) -> Text {
  plain = findings.of(Setup { shortcuts: Shortcuts {} })
  helped = findings.of(Setup { shortcuts })
  if plain.access_count() == 0 { return "The trace has no accesses.\n" }

  [
    outcomes(plain),
    by_level(plain, helped),
    by_page_size(plain, helped),
    shortcut_ranking(findings, shortcuts),
    page_size_ranking(findings, shortcuts),
  ].join("\n")
}

fn outcomes(run: Experiment) -> Text {
  guest = run.accesses_by_group[Group.guest_faults.position()]
  host = run.accesses_by_group[Group.host_faults.position()]
  "Accesses: {run.access_count().with_commas()} ({(run.access_count() - guest - host).with_commas()} translated, "
    + "{guest.with_commas()} refused by the guest, {host.with_commas()} by the host)\n"
}

const cost_headings: List<Text> = ["no shortcuts", "per access", "with shortcuts", "per access"]

fn by_level(plain: Experiment, helped: Experiment) -> Text {
  accesses = plain.access_count()
  without = plain.walker.reads
  using = helped.walker.reads
  shares_without = ratios.shares(without.by_level, accesses)
  shares_using = ratios.shares(using.by_level, accesses)

  var rows = List<List<Text>>()
  for purpose in Purpose.all {
    for level in reverse 1..top_level + 1 {
      at = reads.position(purpose, level)
      rows.push([
        "L{level} {purpose.label}",
        without.by_level[at].with_commas(),
        ratios.text(shares_without[at]),
        using.by_level[at].with_commas(),
        ratios.text(shares_using[at]),
      ])
    }
  }

  rows.push(["total"] + cost_cells(without.total, using.total, accesses))
  format_table("Reads by level", cost_headings, rows)
}

fn by_page_size(plain: Experiment, helped: Experiment) -> Text {
  var rows = List<List<Text>>()
  for group in all_groups() {
    at = group.position()
    accesses = plain.accesses_by_group[at]
    if accesses == 0 { continue }
    costs = cost_cells(plain.reads_by_group[at], helped.reads_by_group[at], accesses)
    rows.push([group_label(group), accesses.with_commas()] + costs)
  }

  total = cost_cells(plain.read_count(), helped.read_count(), plain.access_count())
  rows.push(["total", plain.access_count().with_commas()] + total)
  format_table("Reads by page size", ["accesses"] + cost_headings, rows)
}

fn group_label(group: Group) -> Text {
  match group {
    :pages(guest, host) => "guest {guest.label}, host {host.label}"
    :guest_faults => "guest faults"
    :host_faults => "host faults"
  }
}

// The sort is stable, so in a tie the mix with fewer shortcuts comes first.
fn shortcut_ranking(findings: Findings, shortcuts: Shortcuts) -> Text {
  plain = findings.of(Setup { shortcuts: Shortcuts {} })
  costs = shortcuts.mixes().map(mix => (mix, findings.of(Setup { shortcuts: mix }).read_count()))
  var rows = List<List<Text>>()
  for (mix, cost) in costs.sorted_by(pair => pair.1) {
    rows.push([
      mix.label(),
      cost.with_commas(),
      per_access(cost, plain.access_count()),
      ratios.removed_text(plain.read_count(), cost),
    ])
  }

  format_table("Shortcuts, best first", ["reads", "per access", "removed"], rows)
}

data LayoutCost { label: Text, tables: Int, without: Int, using: Int }

fn layout_cost(findings: Findings, label: Str, layout: Layout, shortcuts: Shortcuts) -> LayoutCost {
  memory = findings.layouts.memory(layout)
  LayoutCost {
    label,
    tables: memory.guest.count() + memory.host.count(),
    without: findings.of(Setup { layout, shortcuts: Shortcuts {} }).read_count(),
    using: findings.of(Setup { layout, shortcuts }).read_count(),
  }
}

// In a tie, the sizes that were given come first, and then the smaller ones.
fn page_size_ranking(findings: Findings, shortcuts: Shortcuts) -> Text {
  accesses = findings.of(Setup { shortcuts }).access_count()
  given = layout_cost(findings, "as given", as_given, shortcuts)
  costs = [given] + findings.layouts.resized().map(((sizes, layout)) => {
    label = "guest up to {sizes.guest.label}, host up to {sizes.host.label}"
    layout_cost(findings, label, layout, shortcuts)
  })

  var rows = List<List<Text>>()
  for cost in costs.sorted_by(each_cost => (each_cost.without, each_cost.using)) {
    rows.push([
      cost.label,
      cost.tables.with_commas(),
      per_access(cost.without, accesses),
      ratios.removed_text(given.without, cost.without),
      per_access(cost.using, accesses),
      ratios.removed_text(given.using, cost.using),
    ])
  }

  headings: List<Text> = ["tables", "no shortcuts", "removed", "with shortcuts", "removed"]
  format_table("Reads per access, best pages first", headings, rows)
    + findings.layouts.left_out().map(note => "Not tried: {note}\n").join("")
}

fn cost_cells(without: Int, using: Int, accesses: Int) -> List<Text> {
  [
    without.with_commas(),
    per_access(without, accesses),
    using.with_commas(),
    per_access(using, accesses),
  ]
}

fn per_access(read_count: Int, accesses: Int) -> Text {
  ratios.text(ratios.per_access(read_count, accesses))
}

// The title heads the first column, which names each row. The other columns hold numbers.
fn format_table(title: Str, headings: [Text], rows: [List<Text>]) -> Text {
  var lines: List<List<Text>> = [[title] + headings]
  for row in rows { lines.push(["  {row[0]}"] + row[1..]) }
  unicode.format_table(lines, [Align.left] + List.filled(headings.size, Align.right))
}

// Why the given lanes' walk cache never takes one entry for another, and never adds a read.
part of given_walk_cache

// The route has a table of this level, which the host maps with 4K pages under this level-2 entry.
spec fn is_table_under(machine: Machine, route: Route, level: Level, tag: u32) -> Bool {
  machine.home_for(route, :given, level) is some(home)
    and home.landing.given == 1
    and prefix_of(home.page, 2) == tag
}

spec fn is_run_of(run: Run, machine: Machine, route: Route) -> Bool {
  (every level in 1..=top_level {
    run.wanted & marks.read(level, 1) == 0 or is_table_under(machine, route, level, run.tag)
  })
    and (run.missed == 0 or any level in 1..=top_level {
      run.missed == marks.down_to(level, 2) and is_table_under(machine, route, level, run.tag)
    })
}

spec fn if_missed(run: Run, found: Marks) -> Marks {
  if found & run.wanted != 0 { run.missed } else { 0 }
}

spec fn if_all_miss(runs: [Run; 4], found: Marks) -> Marks {
  opaque
  if_missed(runs[0], found)
    | if_missed(runs[1], found)
    | if_missed(runs[2], found)
    | if_missed(runs[3], found)
    | if_missed(data_run(0, 0), found)
}

spec fn are_misses_of(missed: Half, runs: [Run; 4], row: Half) -> Bool {
  every k in 0..half_width { is_within(missed[k], if_all_miss(runs, row[k])) }
}

proof fn union_is_within(a: Marks, b: Marks, limit: Marks) {
  claim is_within(a | b, limit) == (is_within(a, limit) and is_within(b, limit)) by bits
}

proof fn union_of_five(a: Marks, b: Marks, c: Marks, d: Marks, e: Marks, limit: Marks) {
  claim is_within(a | b | c | d | e, limit)
    == (is_within(a, limit)
      and is_within(b, limit)
      and is_within(c, limit)
      and is_within(d, limit)
      and is_within(e, limit)) by bits
}

proof fn all_misses_within(runs: [Run; 4], found: Marks, limit: Marks) {
  claim is_within(if_all_miss(runs, found), limit)
    == (is_within(if_missed(data_run(0, 0), found), limit)
      and every run in runs { is_within(if_missed(run, found), limit) })

  union_of_five(
    if_missed(runs[0], found),
    if_missed(runs[1], found),
    if_missed(runs[2], found),
    if_missed(runs[3], found),
    if_missed(data_run(0, 0), found),
    limit,
  )
}

proof fn given_back_is_within(
  left: Marks,
  found: Marks,
  missed: Marks,
  enabled: Marks,
  limit: Marks,
) {
  claim if is_within(left, found | (missed & enabled)) and is_within(missed, limit) {
    is_within(left, found | limit)
  } by bits
}

pub proof fn gives_back_within(
  cache: GivenWalkCache,
  machine: Machine,
  lane: Lane,
  route: u32,
  ending: u32,
  full: Marks,
  found: Marks,
) {
  require cache.is_for(machine),
    lane.guest is :given,
    lane.host is :given,
    route < machine.routes.size
  require classes.is_walk_of(full, machine, lane, machine.routes[route], ending),
    is_within(found, full)
  claim is_within(found | cache.may_give_back(route, found), full)

  prove every run in cache.runs[route] { is_within(if_missed(run, found), full) } by {
    prove every level in 1..=top_level {
      full == 0
        or not is_table_under(machine, machine.routes[route], level, run.tag)
        or is_within(marks.down_to(level, 2), full)
    }
  }

  prove is_within(if_missed(data_run(0, 0), found), full)

  all_misses_within(cache.runs[route], found, full)
  union_is_within(found, cache.may_give_back(route, found), full)
}

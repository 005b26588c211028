// Why the stages together count each access once, and add no read to it.
part of study

// They're this study's stages, and each has seen the same accesses. None has counted more reads
// than those accesses' full walks make.
pub spec fn Study.are_in_step(self, stages: [Stage]) -> Bool {
  stages.size == StageName.all.size
    and stage_in(stages, :guest) is some(:guest(guest))
    and stage_in(stages, :resized) is some(:resized(resized))
    and stage_in(stages, :nested_tlb) is some(:nested_tlb(_))
    and stage_in(stages, :host_walk) is some(:host_walk(cache))
    and stage_in(stages, :tally) is some(:tally(tally))
    and resized.lanes == @lanes
    and cache.is_for(@machine)
    and (every access in tally.seen { is_fair(@classes.starts, access) })
    and every k in 0..lane_count {
      guest.reads[k] + (if k < first_resized { 0 } else { resized.reads[k] })
        <= full_reads(tally.seen, @classes.starts, k)
    }
}

// The tally has had just these accesses, in order, each with a class of its own group.
pub spec fn Study.has_seen(self, stages: [Stage], accesses: [Access]) -> Bool {
  stage_in(stages, :tally) is some(:tally(tally)) and @are_seen_as(tally.seen, accesses)
}

spec fn Study.are_seen_as(self, seen: [Seen], accesses: [Access]) -> Bool {
  seen.size == accesses.size and every n, access in accesses { @is_class_of(seen[n].class, access) }
}

spec fn Study.is_class_of(self, class: u32, access: Access) -> Bool {
  opaque
  @classes.groups.get(Int(class)) is some(group)
    and is_group_of(group, @machine.guest.mappings, @machine.host.mappings, access)
}

// The given lanes have the same full walk, and each is left with no other reads.
spec fn is_fair(starts: [Start], access: Seen) -> Bool {
  opaque
  full = full_walk(starts, access.class, helped_lane)
  full < 1 << marks.mark_count and every k in 0..first_resized {
    full_walk(starts, access.class, k) == full and is_within(access.row[k], full)
  }
}

spec fn Study.are_walks_of(self, walks: Walks, batch: Batch) -> Bool {
  batch.is_padded() and walks.are_of(@machine, @classes, batch)
}

// The class starts with the full walks of this route.
spec fn Study.is_on_route(self, class: u32, route: u32) -> Bool {
  route < @machine.routes.size and every k in 0..lane_count {
    classes.is_walk_of(
      full_walk(@classes.starts, class, k),
      @machine,
      @lanes[k],
      @machine.routes[route],
      ending_of(class),
    )
  }
}

proof fn is_on_its_route(study: Study, walks: Walks, batch: Batch, n: Int) {
  spec class = walks.classes()[n]

  require study.are_walks_of(walks, batch), 0 <= n < walks.size

  claim study.is_on_route(class, walks.routes()[n])
  claim if n >= batch.size { study.machine.routes[walks.routes()[n]].landing is none }

  (addresses, kinds) = batch.padded()
  prove every k in 0..lane_count {
    classes.is_walk_of(
      full_walk(study.classes.starts, class, k),
      study.machine,
      study.lanes[k],
      study.machine.routes[walks.routes()[n]],
      ending_of(class),
    )
  } by {
    class_has_the_right_marks(study.machine, study.lanes, study.classes, addresses[n], kinds[n], k)
  }
}

proof fn row_is_fair(
  study: Study,
  cache: GivenWalkCache,
  route: u32,
  class: u32,
  first: Half,
  middle: Half,
  row: Half,
) {
  spec starts = study.classes.starts

  require study.is_on_route(class, route), cache.is_for(study.machine)
  require every k in 0..first_resized {
    is_within(first[k], full_walk(starts, class, k))
      and is_within(middle[k], first[k])
      and is_within(row[k], middle[k] | cache.may_give_back(route, middle[k]))
  }

  claim is_fair(starts, Seen { class, row })

  full = full_walk(starts, class, helped_lane)
  prove every k in 0..first_resized { full_walk(starts, class, k) == full } by {
    given_walks_are_alike(study, route, class, k)
  }

  prove every k in 0..first_resized { is_within(row[k], full) } by {
    within_within(middle[k], first[k], full)
    given_walk_cache.gives_back_within(
      cache,
      study.machine,
      study.lanes[k],
      route,
      ending_of(class),
      full,
      middle[k],
    )
  }
}

proof fn given_walks_are_alike(study: Study, route: u32, class: u32, k: Int) {
  spec found = full_walk(study.classes.starts, class, k)
  spec full = full_walk(study.classes.starts, class, helped_lane)

  require study.is_on_route(class, route), 0 <= k < first_resized

  claim found == full

  marks.parts_tell_all(found, full)
}

proof fn within_within(a: Marks, b: Marks, c: Marks) {
  claim if is_within(a, b) and is_within(b, c) { is_within(a, c) } by bits
}

// One lane's guest reads and its requests to the host share out its full walk.
proof fn access_is_shared_out(
  study: Study,
  route: u32,
  class: u32,
  given: Half,
  asking: Asking,
  at: Int,
  k: Int,
) {
  spec full = full_walk(study.classes.starts, class, k)
  spec lane = study.lanes[k]

  require study.is_on_route(class, route), first_resized <= k < lane_count
  require is_left_of(study.classes.starts, class, given, asking, at)

  claim read_count(full & counted_in(k))
      + most_cost(study.stops, route, class, asking, at, k, lane.host)
    <= read_count(full)

  unfold is_left_of(study.classes.starts, class, given, asking, at)
  marks.parts_add_up(full)
  requests.stops_cost_no_more(study.stops, study.machine, study.lanes, route, k)
  if full != 0 {
    prove every level in 1..=4 {
      study.stops.cost(route, level, k, lane.host) <= marks.reads_in(full, level)
    } by {
      walk_has_its_cost(
        full,
        level,
        study.machine.home_for(study.machine.routes[route], lane.guest, level)?.landing,
        lane.host,
      )
    }

    walk_has_its_cost(full, marks.data_part, classes.host_landing(ending_of(class)), lane.host)
  }
}

proof fn walk_has_its_cost(full: Marks, part: marks.Part, landing: Landing?, host: Sizing) {
  require marks.of_part(full, part) == marks.ending_at(landing?.level(host))
  claim marks.reads_in(full, part) == requests.walk_cost(landing, host)
}

spec fn walk_reads(starts: [Start], found_classes: [u32], k: Int) -> Int {
  found_classes.sum(class => read_count(full_walk(starts, class, k)))
}

proof fn batch_is_shared_out(
  study: Study,
  walks: Walks,
  batch: Batch,
  marked: Marked,
  count: Int,
  k: Int,
) {
  spec starts = study.classes.starts
  spec asking = marked.asking[..walks.size / block_size]

  require study.are_walks_of(walks, batch),
    are_left_of(starts, walks.classes(), marked.given, marked.asking)
  require 0 <= count <= walks.size, 0 <= k < lane_count
  decreases count

  claim most_counted(starts, walks.classes()[..count], k)
      + (if k < first_resized {
        0
      } else {
        most_total(study.stops, walks, asking, count, k, study.lanes[k].host)
      })
    <= walk_reads(starts, walks.classes()[..min(count, batch.size)], k)

  if count == 0 { return }
  n = count - 1
  class = walks.classes()[n]
  batch_is_shared_out(study, walks, batch, marked, n, k)
  is_on_its_route(study, walks, batch, n)
  prove most_counted(starts, walks.classes()[..count], k)
    == most_counted(starts, walks.classes()[..n], k)
      + read_count(full_walk(starts, class, k) & counted_in(k))
  prove walk_reads(starts, walks.classes()[..min(count, batch.size)], k)
    == walk_reads(starts, walks.classes()[..min(n, batch.size)], k)
      + read_count(full_walk(starts, class, k))
  if k >= first_resized {
    access_is_shared_out(
      study,
      walks.routes()[n],
      class,
      marked.given[n],
      asking[n / block_size],
      n % block_size,
      k,
    )
  }
}

// The tally has added these accesses to those that it had.
spec fn has_added(before: [Seen], after: [Seen], found_classes: [u32], rows: [Half]) -> Bool {
  before.is_prefix_of(after)
    and after.size == before.size + rows.size
    and found_classes.size == rows.size
    and every n, row in rows {
      after[before.size + n] == Seen { class: found_classes[n], row }
    }
}

proof fn full_reads_grow(
  starts: [Start],
  before: [Seen],
  after: [Seen],
  found_classes: [u32],
  rows: [Half],
  k: Int,
) {
  require has_added(before, after, found_classes, rows)
  decreases rows.size
  claim full_reads(after, starts, k)
    == full_reads(before, starts, k) + walk_reads(starts, found_classes, k)

  if rows.size == 0 { return }

  n = rows.size - 1
  full_reads_grow(starts, before, after[..after.size - 1], found_classes[..n], rows[..n], k)
}

// One stage has done what it claims. It found the batch's marks as `had`, and they're now `left`.
spec fn Study.has_run(
  self,
  batch: Batch,
  walks: Walks,
  had: Marked,
  left: Marked,
  before: Stage,
  after: Stage,
) -> Bool {
  match (before, after) {
    (:guest(earlier), :guest(stores)) => are_left_of(
      @classes.starts,
      walks.classes(),
      left.given,
      left.asking,
    )
      and every k in 0..lane_count {
        stores.reads[k] <= earlier.reads[k] + most_counted(@classes.starts, walks.classes(), k)
      }
    (:resized(earlier), :resized(stores)) => identical(left, had)
      and stores.lanes == earlier.lanes
      and walks.size / block_size <= had.asking.size
      and every k in first_resized..lane_count {
        stores.reads[k]
          <= earlier.reads[k] + most_total(
            @stops,
            walks,
            had.asking[..walks.size / block_size],
            walks.size,
            k,
            stores.lanes[k].host,
          )
      }
    (:nested_tlb(_), :nested_tlb(_)) => walks.size <= had.given.size == left.given.size
      and lanes.are_within(left.given[..walks.size], had.given[..walks.size])
    (:host_walk(earlier), :host_walk(cache)) => walks.size <= had.given.size == left.given.size
      and cache.has_left(walks.routes(), had.given[..walks.size], left.given[..walks.size])
      and if earlier.is_for(@machine) { cache.is_for(@machine) }
    (:tally(earlier), :tally(tally)) => batch.size <= min(walks.size, had.given.size)
      and has_added(
        earlier.seen,
        tally.seen,
        walks.classes()[..batch.size],
        had.given[..batch.size],
      )
    else => false
  }
}

// The first stages have run, and the rest are as they were. `history` has the batch's marks as each
// of the first found them, and then as they are now.
spec fn Study.have_run(
  self,
  batch: Batch,
  walks: Walks,
  history: [Marked],
  before: [Stage],
  after: [Stage],
) -> Bool {
  after.size == before.size and every n in 0..after.size {
    if n + 1 < history.size {
      @has_run(batch, walks, history[n], history[n + 1], before[n], after[n])
    } else {
      identical(after[n], before[n])
    }
  }
}

proof fn piece_keeps_step(
  study: Study,
  batch: Batch,
  walks: Walks,
  history: [Marked],
  before: [Stage],
  after: [Stage],
) {
  require study.are_in_step(before), study.are_walks_of(walks, batch)
  require history.size == before.size + 1, study.have_run(batch, walks, history, before, after)
  claim study.are_in_step(after)
  claim every earlier: List<Access> {
    every added: List<Access> {
      if study.has_seen(before, earlier) and batch.has(added) {
        study.has_seen(after, earlier + added)
      }
    }
  }

  some(:guest(guest)) = stage_in(after, :guest) else return
  some(:resized(resized)) = stage_in(after, :resized) else return
  some(:host_walk(cache)) = stage_in(after, :host_walk) else return
  some(:tally(tally)) = stage_in(after, :tally) else return
  some(:tally(tally0)) = stage_in(before, :tally) else return

  // The marks after the guest's stores, the nested TLB and the host's walk cache.
  marked = history[Int(StageName.guest) + 1]
  middle = history[Int(StageName.nested_tlb) + 1].given
  rows = history[Int(StageName.host_walk) + 1].given
  starts = study.classes.starts
  prove every n in 0..batch.size { is_fair(starts, tally.seen[tally0.seen.size + n]) } by {
    is_on_its_route(study, walks, batch, n)
    row_is_fair(
      study,
      cache,
      walks.routes()[n],
      walks.classes()[n],
      marked.given[n],
      middle[n],
      rows[n],
    )
  }

  prove every k in 0..lane_count {
    guest.reads[k] + (if k < first_resized { 0 } else { resized.reads[k] })
      <= full_reads(tally.seen, starts, k)
  } by {
    batch_is_shared_out(study, walks, batch, marked, walks.size, k)
    full_reads_grow(
      starts,
      tally0.seen,
      tally.seen,
      walks.classes()[..batch.size],
      rows[..batch.size],
      k,
    )
  }

  prove every earlier: List<Access> {
    every added: List<Access> {
      if study.are_seen_as(tally0.seen, earlier) and batch.has(added) {
        study.are_seen_as(tally.seen, earlier + added)
      }
    }
  } by {
    batch_is_seen(study, batch, walks, rows[..batch.size], tally0.seen, tally.seen, earlier, added)
  }
}

proof fn batch_is_seen(
  study: Study,
  batch: Batch,
  walks: Walks,
  rows: [Half],
  before: [Seen],
  after: [Seen],
  earlier: [Access],
  added: [Access],
) {
  require study.are_walks_of(walks, batch),
    has_added(before, after, walks.classes()[..batch.size], rows)
  claim if study.are_seen_as(before, earlier) and batch.has(added) {
    study.are_seen_as(after, earlier + added)
  }

  if not study.are_seen_as(before, earlier) or not batch.has(added) { return }
  prove every n in before.size..after.size {
    study.is_class_of(after[n].class, added[n - before.size])
  } by {
    m = n - before.size
    class_has_the_right_group(study.machine, study.lanes, study.classes, added[m])
  }
}

// The tables by level have the totals that the lanes' own counters do.
proof fn given_lanes_add_up(starts: [Start], seen: [Seen]) {
  require every access in seen { is_fair(starts, access) }
  claim total_made(seen, starts, true) == reads_left(seen, helped_lane)
  claim every k in 0..first_resized {
    reads_left(seen, k) <= full_reads(seen, starts, k) == total_made(seen, starts, false)
  }

  last = seen.last() else return
  given_lanes_add_up(starts, seen[..seen.size - 1])
  unfold is_fair(starts, last)
  full = full_walk(starts, last.class, helped_lane)
  prove full & last.row[helped_lane] == last.row[helped_lane] <= full
  marks.parts_add_up(full)
  marks.parts_add_up(last.row[helped_lane])
  prove every k in 0..first_resized { read_count(last.row[k]) <= read_count(full) } by {
    marks.fewer_reads(last.row[k], full)
  }
}

proof fn groups_are_counted(study: Study, seen: [Seen], accesses: [Access]) {
  spec guest = study.machine.guest.mappings
  spec host = study.machine.host.mappings

  require study.are_seen_as(seen, accesses)

  claim every group: Group {
    count_in_group(seen, study.classes.groups, group.position())
      == accesses.count(access => is_group_of(group, guest, host, access))
  }

  last = seen.last() else return
  n = seen.size - 1
  groups_are_counted(study, seen[..n], accesses[..n])
  prove study.is_class_of(last.class, accesses[n])
}

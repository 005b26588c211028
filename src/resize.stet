// Covers the same addresses with pages of another size, to ask what that size would cost.
import ./mappings { Layer, Mapping }
import ./paging { PageSize }

// Uses the largest pages, up to `largest`, that keep every address's target and permissions. A page
// has to be aligned at both ends of its mapping, so some addresses may need smaller ones.
pub fn with_pages_up_to(layer: Layer, largest: PageSize) -> Layer {
  var resized = Layer.new()
  for run in joined(layer) {
    for piece in cover(run, largest) { resized.push(piece) }
  }

  resized
}

// Joins each mapping to the one before if it just carries on from there. Page sizes are ignored.
fn joined(layer: Layer) -> List<Mapping> {
  var runs = List<Mapping>()
  for mapping in layer.mappings {
    if runs.last() is some(run) and carries_on(run, mapping) {
      runs[runs.size - 1] = Mapping { ..run, last: mapping.last }
    } else {
      runs.push(mapping)
    }
  }

  runs
}

fn carries_on(run: Mapping, next: Mapping) -> Bool {
  next.first - run.last == 1
    and next.target == run.apply(run.last) + 1
    and next.permissions == run.permissions
}

// Puts pages of this size in the middle of a run, and smaller ones in what's left at each end.
fn cover(run: Mapping, page: PageSize) -> List<Mapping> {
  if page is :small { return [Mapping { ..run, page }] }
  smaller = PageSize.all[Int(page) - 1]

  length = run.last - run.first + 1
  start = (page.bytes - run.first % page.bytes) % page.bytes
  if run.first % page.bytes != run.target % page.bytes or length < start + page.bytes {
    return cover(run, smaller)
  }

  end = start + (length - start).round_down(page.bytes)
  var pieces = List<Mapping>()
  if start > 0 { pieces.append(cover(slice(run, 0, start), smaller)) }
  pieces.push(Mapping { ..slice(run, start, end), page })
  if end < length { pieces.append(cover(slice(run, end, length), smaller)) }
  pieces
}

// The part of a run between two offsets.
fn slice(run: Mapping, start: u64, end: u64) -> Mapping {
  Mapping {
    ..run,
    first: run.first + start,
    last: run.first + (end - 1),
    target: run.target + start,
  }
}

// Finds which move is to blame when targets would share memory.
import sorted { SortedMap }
import ./mapping_file { Move }
import ./mappings { Layer }
import ./refusals { refuse }
import ./regions { span_from }
import ./sharing
import ./spans { Coverage, Span }
import ./syntax { BadLine }

// Host-physical memory that a line's region has been moved to.
data Taken { span: Span, line_number: Int }

// Refuses the earliest move to a target whose region shares memory within itself, with an unmoved
// address or with an earlier move's region. The layers have all the moves made.
pub fn find(moves: [Move], guest: Layer, host: Layer) -> BadLine? {
  starts = Set.of(moves.map(move => move.start))
  unmoved = sharing.memory_of(guest.mappings.filter(mapping => not starts.has(mapping.first)), host)

  // These are keyed by their last addresses. None overlap, since the first to do so ends the
  // search.
  var taken = SortedMap<u64, Taken>()
  for move in moves {
    target = move.target else continue  // A fresh page shares nothing.
    page = span_from(target)
    memory = Coverage.of(host.meeting(page).map(mapping => mapping.within(page).targets()))
    earlier_line = memory.once.items.flat_map(span => lines_meeting(taken, span)).min()
    if earlier_line is not none
        or not memory.twice.items.is_empty()
        or memory.once.items.any(span => unmoved.has_any(span)) {
      return refuse(move, :shared_target(target, earlier_line))
    }

    for span in memory.once.items {
      _ = taken.put(span.last, Taken { span, line_number: move.line_number })
    }
  }

  none
}

fn lines_meeting(taken: SortedMap<u64, Taken>, span: Span) -> List<Int> {
  var numbers = List<Int>()
  for entry in taken.iter().at_least(span.first) {
    if not entry.value.span.meets(span) { break }
    numbers.push(entry.value.line_number)
  }

  numbers
}

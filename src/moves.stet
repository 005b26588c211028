// Makes a mapping file's moves, which leaves the mappings as if they'd been written that way.
import ./mapping_file { MappingFile }
import ./mappings { Layer, Mapping }
import ./memory { BuildError, Space }
import ./paging { Permissions }
import ./regions { Movable, RegionStart, Survey, region_bytes }
import ./spans { Span }
import ./syntax { BadLine, address_text }

pub fn make(take file: MappingFile, max_tables: Int) -> MappingFile fails BadLine | BuildError {
  if file.moves.is_empty() { return file }

  chosen = judge_moves(file)

  // Moves could otherwise make room for tables that have none, or be where the tables start.
  memory.check_room(file.guest, file.host, file.tables_start, max_tables)

  guest_physical = fresh_start(
    :guest_physical,
    max(end_of(file.guest, Mapping.targets), end_of(file.host, Mapping.sources)),
    chosen.size,
  )
  host_physical = fresh_start(:host_physical, end_of(file.host, Mapping.targets), chosen.size)

  var pages = List<Mapping>(), host = copy file.host
  for n, region in chosen {
    offset = u64(n) * region_bytes
    pages.push(large_page(region.start, guest_physical + offset, region.guest))
    host.push(large_page(guest_physical + offset, host_physical + offset, region.host))
  }

  file.after_moves(with_pages(file.guest, pages), host)
}

// Returns the regions, lowest first.
fn judge_moves(file: MappingFile) -> List<Movable> fails BadLine {
  survey = Survey(file.guest, file.host)
  var chosen = List<Movable>()
  for start, number in file.moves {
    region = survey.judge(start) catch obstacle {
      fail BadLine { number, problem: "{address_text(start)} can't be moved: {obstacle.label}" }
    }

    chosen.push(region)
  }

  chosen.sorted_by(region => region.start)
}

// Where the physical memory ends that one side of a layer's lines names.
fn end_of(layer: Layer, side: fn(Mapping) -> Span) -> u64 {
  var end: u64 = 0
  for mapping in layer.mappings { end = max(end, side(mapping).last + 1) }
  end
}

fn fresh_start(space: Space, used_end: u64, count: Size) -> u64 fails BuildError {
  start = used_end.round_up(region_bytes)
  if u64(count) > (space.end - start) / region_bytes { fail :no_room_to_move(count, space) }
  start
}

fn large_page(first: u64, target: u64, permissions: Permissions) -> Mapping {
  Mapping { first, last: first + (region_bytes - 1), target, page: :large, permissions }
}

// The pages, which are in order, take the place of what the layer had at their addresses.
fn with_pages(layer: Layer, pages: [Mapping]) -> Layer {
  var changed = Layer.new(), next: u64 = 0
  for page in pages {
    if next < page.first {
      copy_part(layer, Span { first: next, last: page.first - 1 }, edit changed)
    }

    changed.push(page)
    next = page.last.checked_add(1) else return changed
  }

  copy_part(layer, Span { first: next, last: u64.max_value() }, edit changed)
  changed
}

fn copy_part(layer: Layer, span: Span, edit into: Layer) {
  for mapping in layer.meeting(span) { into.push(mapping.within(span)) }
}

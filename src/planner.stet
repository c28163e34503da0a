// Chooses a source for each cell.
import ./brief { Brief, Source }

// Chooses sources for the cells of `zone`, and leaves the others as they are in `start`.
pub fn arrange(brief: Brief, start: [Source], zone: [Bool]) -> List<Source> {
  require start.size == zone.size
  claim result.size == start.size

  // Nothing changes outside the zone.
  claim every cell in 0..start.size { zone[cell] or result[cell] == start[cell] }

  // Inside it, a cell names a scene that's clear there and permitted.
  claim every cell in 0..start.size {
    if zone[cell] and result[cell] is some(number) { brief.supplies(number, cell) }
  }

  // It's a gap only if there's no such scene.
  claim every cell in 0..start.size {
    if zone[cell] and result[cell] is none { is_bare(brief, cell) }
  }

  var cells = List.filled_by(start.size, cell => {
    is_lost = zone[cell] and start[cell] is some(number) and not brief.may_use(number, cell)
    if is_lost { none } else { start[cell] }
  })

  fill_gaps(brief, zone, edit cells)
  cells
}

pub spec fn is_bare(brief: Brief, cell: Int) -> Bool {
  every number in 0..brief.scenes.size { not brief.supplies(number, cell) }
}

// What each stage may do: give free cells to scenes that can supply them.
spec fn follows(brief: Brief, is_free: [Bool], before: [Source], after: [Source]) -> Bool {
  before.size == after.size == is_free.size and every cell in 0..after.size {
    after[cell] == before[cell]
      or (is_free[cell] and after[cell] is some(number) and brief.supplies(number, cell))
  }
}

// Gives each free gap to the cheapest scene that can supply it.
fn fill_gaps(brief: Brief, is_free: [Bool], edit cells: List<Source>) {
  require is_free.size == cells.size
  claim follows(brief, is_free, old cells, cells)
  claim every cell in 0..cells.size {
    if is_free[cell] and cells[cell] is none { is_bare(brief, cell) }
  }

  ranking = brief.ranking()
  for done, number in ranking {
    invariant follows(brief, is_free, old cells, cells)
    invariant every cell in 0..cells.size {
      if is_free[cell] and cells[cell] is none {
        every tried in ranking[..done] { not brief.supplies(tried, cell) }
      }
    }

    fill_from(brief, number, is_free, edit cells)
  }
}

fn fill_from(brief: Brief, number: u16, is_free: [Bool], edit cells: List<Source>) {
  require is_free.size == cells.size
  proved require number < brief.scenes.size
    and brief.scenes[number].is_available(brief.customer, brief.now)
  claim follows(brief, is_free, old cells, cells)
  claim every cell in 0..cells.size {
    if is_free[cell] and cells[cell] is none { not brief.supplies(number, cell) }
  }

  for cell in brief.scenes[number].clear.cells {
    if is_free[cell] and cells[cell] is none { cells[cell] = number }
  }
}

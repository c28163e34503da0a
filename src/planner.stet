// Chooses a source for each cell.
import ./brief { Brief, Source }
import ./pins { BadPin, Pin }
import ./seams
import ./smoothing

// Chooses sources for the cells that `to_plan` marks, and leaves the others as they are in `start`.
// Nothing supplies a cell outside the region. Fails with a BadPin if it can't honor a pin.
pub fn arrange(brief: Brief, start: [Source], to_plan: [Bool], pinned: [Source]) -> List<Source> {
  require start.size == to_plan.size == pinned.size
  claim succeeds == every cell in 0..start.size {
    if pinned[cell] is some(number) {
      if to_plan[cell] { brief.may_pin_spec(number, cell) } else { start[cell] == pinned[cell] }
    }
  }

  claim if succeeds {
    result.size == start.size and every cell in 0..start.size {
      is_sound(brief, cell, result[cell], start[cell], to_plan[cell], pinned[cell])
    }
  }

  check_pins(brief, start, to_plan, pinned)
  is_free = List.filled_by(
    start.size,
    cell => to_plan[cell] and pinned[cell] is none and brief.bounds.has_cell(cell),
  )
  var cells = List.filled_by(start.size, cell => {
    is_lost = to_plan[cell] and start[cell] is some(number) and not brief.may_use(number, cell)
    if is_lost { pinned[cell] } else { pinned[cell] else start[cell] }
  })

  fill_gaps(brief, is_free, edit cells)
  seams.reduce(brief, is_free, edit cells)
  smoothing.absorb_small_patches(brief, is_free, edit cells)
  cells
}

// What `arrange` promises of the source that it has chosen for one cell.
pub spec fn is_sound(
  brief: Brief,
  cell: Int,
  chosen: Source,
  was: Source,
  is_to_plan: Bool,
  pin: Source,
) -> Bool {
  if pin is not none and chosen != pin { return false }
  if not is_to_plan { return chosen == was }
  if pin is some(number) { return brief.may_pin_spec(number, cell) }
  is_supplied(brief, cell, chosen)
}

// A cell names a scene that can supply it, or names none because none can.
pub spec fn is_supplied(brief: Brief, cell: Int, chosen: Source) -> Bool {
  if chosen is some(number) { brief.may_use_spec(number, cell) } else { is_bare(brief, cell) }
}

// The same, or else the cell is pinned to a scene that only the dates might rule out.
pub spec fn is_planned(brief: Brief, kept_pins: [Pin], cell: Int, chosen: Source) -> Bool {
  is_supplied(brief, cell, chosen)
    or (chosen is some(number)
      and pins.is_pinned(brief.grid, kept_pins, cell, number)
      and brief.may_pin_spec(number, cell))
}

spec fn is_bare(brief: Brief, cell: Int) -> Bool {
  every number in 0..brief.scenes.size { not brief.may_use_spec(number, cell) }
}

fn check_pins(brief: Brief, start: [Source], to_plan: [Bool], pinned: [Source]) {
  for cell, pin in pinned {
    number = pin else continue
    (x, y) = brief.grid.position(cell)
    if to_plan[cell] and not brief.is_usable(number, cell) {
      fail BadPin { fault: :unusable, x, y }
    }

    if not to_plan[cell] and start[cell] != pin { fail BadPin { fault: :outside_repair, x, y } }
  }

  // The scope is blamed only for pins that are otherwise good, so it comes after all of their
  // cells.
  for cell, pin in pinned {
    if to_plan[cell] and pin is some(number) and not brief.may_pin(number, cell) {
      (x, y) = brief.grid.position(cell)
      fail BadPin { fault: :outside_scope, x, y }
    }
  }
}

// Gives each free gap to the cheapest scene that can supply it.
fn fill_gaps(brief: Brief, is_free: [Bool], edit cells: List<Source>) {
  require is_free.size == cells.size
  proved require brief.are_inside(is_free)
  claim brief.allows(is_free, old cells, cells)
  claim every cell in 0..cells.size {
    if is_free[cell] and cells[cell] is none { is_bare(brief, cell) }
  }

  ranking = brief.ranking()
  for done, number in ranking {
    invariant every cell in 0..cells.size {
      if is_free[cell] and cells[cell] is none {
        every tried in ranking[..done] { not brief.may_use_spec(tried, cell) }
      }
    }

    fill_from(brief, number, is_free, edit cells)
  }
}

fn fill_from(brief: Brief, number: u16, is_free: [Bool], edit cells: List<Source>) {
  require is_free.size == cells.size
  proved require brief.are_inside(is_free)
    and number < brief.scenes.size
    and brief.is_candidate(brief.scenes[number])
  claim brief.allows(is_free, old cells, cells)
  claim every cell in 0..cells.size {
    if is_free[cell] and cells[cell] is none { not brief.may_use_spec(number, cell) }
  }

  for cell in brief.scenes[number].clear.cells {
    if is_free[cell] and cells[cell] is none { cells[cell] = number }
  }
}

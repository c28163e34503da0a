// Local repairs of a plan that names withdrawn scenes. A plan's margins are the cells of those
// scenes, and all that are within each one's margin of them. `margin_mask` finds them, and
// `is_in_margin` is its spec.
part proofs/sweeps

import ./brief { Brief, Source }
import ./grid { Grid, Side }
import ./pins { Pin }
import ./plan { Plan }
import ./planner

// Replans the cells of withdrawn scenes, and their margins. `original` is the released plan that
// `current` is already a repair of, or else `current` itself.
pub fn mend(brief: Brief, original: Plan, current: Plan, kept_pins: [Pin]) -> Plan {
  require original.cells.size == current.cells.size == brief.grid.size()

  // Only a pin can stop a repair, and not one that the plan has and could be given again.
  claim if pins.are_usable(brief, kept_pins)
      and every pin in kept_pins { pin.is_held(brief.grid, current.cells) } {
    succeeds
  }

  // Nothing changes outside the affected cells and their margins.
  claim if succeeds { is_local(brief, current.cells, result.cells) }

  // However often a repair is mended, that stays true of the plan that its customer has.
  claim if succeeds and is_local(brief, original.cells, current.cells) {
    is_local(brief, original.cells, result.cells)
  }

  claim if succeeds {
    is_repair(brief, kept_pins, original.cells, current.cells, result.cells)
      and result.counts_gaps(brief.bounds)
  }

  claim if succeeds {
    every pin in kept_pins { pin.is_held(brief.grid, result.cells) }
  }

  // A later withdrawal's margin is cut short at the edge of the original's.
  in_current_margin = margin_mask(brief, current.cells)
  in_original_margin = margin_mask(brief, original.cells)
  to_plan = List.filled_by(current.cells.size, cell => {
    margin_of(brief, current.cells[cell]) is not none
      or (in_current_margin[cell] and in_original_margin[cell])
  })

  pinned = pins.by_cell(brief.grid, kept_pins)
  prove every cell in 0..pinned.size {
    if pinned[cell] is some(number)
        and every pin in kept_pins { pin.is_held(brief.grid, current.cells) } {
      current.cells[cell] == number
    }
  } by {
    pins.held_at(brief.grid, kept_pins, current.cells, cell, pinned[cell] else 0)
  }

  Plan(planner.arrange(brief, current.cells, to_plan, pinned), brief.bounds)
}

pub fn stays_local(brief: Brief, original: Plan, repaired: Plan) -> Bool {
  claim if result { is_local(brief, original.cells, repaired.cells) }

  if repaired.cells.size != original.cells.size { return false }
  for cell, in_margin in margin_mask(brief, original.cells) {
    if not in_margin and repaired.cells[cell] != original.cells[cell] { return false }
  }

  true
}

// Each cell that the repair replans names a scene that may supply it, or has none to name. It
// replans the affected cells and their margins, as far as those are within the original's margins
// too.
pub spec fn is_repair(
  brief: Brief,
  kept_pins: [Pin],
  original: [Source],
  before: [Source],
  after: [Source],
) -> Bool {
  before.size == after.size and every cell in 0..before.size {
    if is_lost(brief, before[cell])
        or (is_in_margin(brief, before, cell) and is_in_margin(brief, original, cell)) {
      planner.is_planned(brief, kept_pins, cell, after[cell])
    } else {
      after[cell] == before[cell]
    }
  }
}

spec fn is_lost(brief: Brief, source: Source) -> Bool {
  source is some(number) and brief.scenes.get(number)?.withdrawal is not none
}

// Whether `origin` names a withdrawn scene, whose margin reaches `cell` both across and down.
spec fn reaches(brief: Brief, cells: [Source], origin: Int, cell: Int) -> Bool {
  width = brief.grid.width
  0 <= origin < cells.size
    and cells[origin] is some(number)
    and brief.scenes.get(number)?.withdrawal is some(withdrawal)
    and (origin % width - cell % width).abs() <= withdrawal.margin
    and (origin / width - cell / width).abs() <= withdrawal.margin
}

pub spec fn is_in_margin(brief: Brief, cells: [Source], cell: Int) -> Bool {
  any origin in 0..cells.size { reaches(brief, cells, origin, cell) }
}

pub spec fn is_local(brief: Brief, before: [Source], after: [Source]) -> Bool {
  before.size == after.size and every cell in 0..before.size {
    after[cell] == before[cell] or is_in_margin(brief, before, cell)
  }
}

// Returns whether each cell is in the plan's margins.
pub fn margin_mask(brief: Brief, cells: [Source]) -> List<Bool> {
  require cells.size == brief.grid.size()
  claim result.size == cells.size
  claim every cell in 0..cells.size { result[cell] == is_in_margin(brief, cells, cell) }

  // For each cell, the affected cell whose margin reaches furthest past it. A sweep down the grid
  // and one back up pass these between neighbors, so a wide margin takes no longer than a narrow
  // one.
  var origins = List<Size>.filled_by(cells.size, cell => cell)
  sweep(brief, cells, 1, edit origins)
  sweep(brief, cells, -1, edit origins)
  List.filled_by(cells.size, cell => reach_left(brief, cells, origins[cell], cell) >= 0)
}

// A sweep goes down the grid if its direction is 1, and up if it's -1.
type Direction = Int where it == 1 or it == -1

fn sweep(brief: Brief, cells: [Source], direction: Direction, edit origins: List<Size>) {
  proved require origins.size == cells.size == brief.grid.size()
  proved require every cell in 0..cells.size {
    has_weighed(brief, cells, sweeps_before(direction), origins[cell], cell)
  }

  claim origins.size == cells.size
  claim every cell in 0..cells.size {
    has_weighed(brief, cells, sweeps_before(direction) + 1, origins[cell], cell)
  }

  for step in 0..cells.size {
    invariant every cell in 0..cells.size {
      has_weighed(brief, cells, sweeps_before(direction), origins[cell], cell)
    }

    // The cells that the sweep has passed have had its turn too.
    invariant every cell in 0..cells.size {
      if (direction == 1 and cell < step) or (direction == -1 and cell >= cells.size - step) {
        has_weighed(brief, cells, sweeps_before(direction) + 1, origins[cell], cell)
      }
    }

    cell = if direction == 1 { step } else { cells.size - 1 - step }
    best = best_origin(brief, cells, direction, origins, cell)
    proof neighbors_suffice(brief, cells, direction, origins, cell, best)
    origins[cell] = best
  }
}

// The best of a cell's origin, and those of the four neighbors that the sweep has already passed.
fn best_origin(
  brief: Brief,
  cells: [Source],
  direction: Direction,
  origins: [Size],
  cell: Size,
) -> Size {
  claim beats_neighbors(brief, cells, direction, origins, cell, result)

  (x, y) = brief.grid.position(cell)
  var best = origins[cell], best_reach = reach_left(brief, cells, best, cell)
  for (right, down) in [(-1, 0), (-1, -1), (0, -1), (1, -1)] {
    (from_x, from_y) = (x + right * direction, y + down * direction)
    if not (0 <= from_x < brief.grid.width and 0 <= from_y < brief.grid.height) { continue }
    origin = origins[brief.grid.cell(from_x, from_y)]
    reach = reach_left(brief, cells, origin, cell)
    if reach > best_reach {
      best = origin
      best_reach = reach
    }
  }

  best
}

// How many cells past `cell` the margin around `origin` goes. It's negative if that falls short, or
// if `origin` isn't affected.
fn reach_left(brief: Brief, cells: [Source], origin: Size, cell: Size) -> Int {
  claim result == slack(brief, cells, origin, cell)

  margin = margin_of(brief, cells[origin]) else return -1
  ((origin_x, origin_y), (x, y)) = (brief.grid.position(origin), brief.grid.position(cell))
  margin - max((origin_x - x).abs(), (origin_y - y).abs())
}

fn margin_of(brief: Brief, source: Source) -> Int? { brief.scenes[try source].withdrawal?.margin }

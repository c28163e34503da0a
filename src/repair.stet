// Local repairs of a plan that names withdrawn scenes.
import ./brief { Brief, Source }
import ./pins { Pin }
import ./plan { Plan }
import ./planner

// Replans the cells of withdrawn scenes, and their margins. `original` is the released plan that
// `current` is already a repair of, or else `current` itself.
pub fn mend(brief: Brief, original: Plan, current: Plan, kept_pins: [Pin]) -> Plan {
  require original.cells.size == current.cells.size == brief.grid.size()

  // Nothing changes outside the affected cells and their margins.
  claim if succeeds { is_local(brief, current.cells, result.cells) }

  // However often a repair is mended, that stays true of the plan that its customer has.
  claim if succeeds and is_local(brief, original.cells, current.cells) {
    is_local(brief, original.cells, result.cells)
  }

  // Each cell that was affected or has changed names a clear, permitted scene, or has none to name.
  claim if succeeds {
    every cell in 0..current.cells.size {
      if is_lost(brief, current.cells[cell]) or result.cells[cell] != current.cells[cell] {
        planner.is_supplied(brief, cell, result.cells[cell])
      }
    }
  }

  claim if succeeds {
    every pin in kept_pins { pin.is_held(brief.grid, result.cells) }
  }

  (near_current, near_original) = (zone(brief, current.cells), zone(brief, original.cells))
  open = List.filled_by(current.cells.size, cell => {
    margin_of(brief, current.cells[cell]) is not none
      or (near_current[cell] and near_original[cell])
  })

  Plan(planner.arrange(brief, current.cells, open, pins.by_cell(brief.grid, kept_pins)))
}

pub fn stays_local(brief: Brief, original: Plan, repaired: Plan) -> Bool {
  claim if result { is_local(brief, original.cells, repaired.cells) }

  if repaired.cells.size != original.cells.size { return false }
  for cell, is_near in zone(brief, original.cells) {
    if not is_near and repaired.cells[cell] != original.cells[cell] { return false }
  }

  true
}

spec fn is_lost(brief: Brief, source: Source) -> Bool {
  source is some(number) and brief.scenes.get(number)?.withdrawal is not none
}

// Whether `origin` names a withdrawn scene, whose margin reaches `cell` both across and down.
spec fn reaches(brief: Brief, cells: [Source], origin: Int, cell: Int) -> Bool {
  width = brief.grid.width
  0 <= origin < cells.size
    and cells[origin] is some(number)
    and brief.scenes.get(number)?.withdrawal is some(withdrawal)
    and (origin % width - cell % width).abs() <= withdrawal.margin
    and (origin / width - cell / width).abs() <= withdrawal.margin
}

spec fn is_near_loss(brief: Brief, cells: [Source], cell: Int) -> Bool {
  any origin in 0..cells.size { reaches(brief, cells, origin, cell) }
}

spec fn is_local(brief: Brief, before: [Source], after: [Source]) -> Bool {
  before.size == after.size and every cell in 0..before.size {
    after[cell] == before[cell] or is_near_loss(brief, before, cell)
  }
}

// Returns whether each cell names a withdrawn scene, or is within the margin of one that does.
fn zone(brief: Brief, cells: [Source]) -> List<Bool> {
  require cells.size == brief.grid.size()
  claim result.size == cells.size
  claim every cell in 0..cells.size {
    if result[cell] { is_near_loss(brief, cells, cell) }
  }

  origins = best_origins(brief, cells)
  List.filled_by(cells.size, cell => reach_left(brief, cells, origins[cell], cell) >= 0)
}

// For each cell, the affected cell whose margin reaches furthest past it. A sweep down the grid and
// one back up pass these between neighbors, so a wide margin takes no longer than a narrow one.
fn best_origins(brief: Brief, cells: [Source]) -> List<Size> {
  (grid, last) = (brief.grid, cells.size - 1)
  var origins = List<Size>.filled_by(cells.size, cell => cell)
  for direction in [1, -1] {
    for step in 0..cells.size {
      cell = if direction == 1 { step } else { last - step }
      (x, y) = grid.position(cell)
      var best = reach_left(brief, cells, origins[cell], cell)
      for (right, down) in [(-1, 0), (-1, -1), (0, -1), (1, -1)] {
        (from_x, from_y) = (x + right * direction, y + down * direction)
        if not (0 <= from_x < grid.width and 0 <= from_y < grid.height) { continue }
        origin = origins[grid.cell(from_x, from_y)]
        reach = reach_left(brief, cells, origin, cell)
        if reach > best {
          best = reach
          origins[cell] = origin
        }
      }
    }
  }

  origins
}

// How many cells past `cell` the margin around `origin` goes. It's negative if that falls short, or
// if `origin` isn't affected.
fn reach_left(brief: Brief, cells: [Source], origin: Size, cell: Size) -> Int {
  margin = margin_of(brief, cells[origin]) else return -1
  ((origin_x, origin_y), (x, y)) = (brief.grid.position(origin), brief.grid.position(cell))
  margin - max((origin_x - x).abs(), (origin_y - y).abs())
}

fn margin_of(brief: Brief, source: Source) -> Int? { brief.scenes[try source].withdrawal?.margin }

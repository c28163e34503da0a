// Why two sweeps find every cell that's within a margin. From any origin, some shortest path to a
// cell first takes steps that the downward sweep follows, and then steps that the upward one does.
part of repair

// How many cells past `cell` the margin around `origin` goes, or -1 if `origin` isn't affected.
spec fn slack(brief: Brief, cells: [Source], origin: Int, cell: Int) -> Int {
  source = cells.get(origin) else return -1
  number = source else return -1
  withdrawal = brief.scenes.get(number)?.withdrawal else return -1
  withdrawal.margin - distance(brief.grid.width, origin, cell)
}

spec fn distance(width: Side, a: Int, b: Int) -> Int {
  max((a % width - b % width).abs(), (a / width - b / width).abs())
}

spec fn sweeps_before(direction: Direction) -> Int {
  if direction == 1 { 0 } else { 1 }
}

// Whether `origin` has reached `cell` after this many sweeps. The first moves right, or down by
// at most one column for each row.
spec fn has_arrived(width: Side, sweeps: Int, origin: Int, cell: Int) -> Bool {
  (right, down) = (cell % width - origin % width, cell / width - origin / width)
  if sweeps == 0 { origin == cell } else { sweeps > 1 or (down >= 0 and right >= -down) }
}

// Whether `best` reaches as far past `cell` as each origin that has arrived and covers it.
spec fn has_weighed(brief: Brief, cells: [Source], sweeps: Int, best: Int, cell: Int) -> Bool {
  every origin in 0..cells.size {
    if has_arrived(brief.grid.width, sweeps, origin, cell)
        and slack(brief, cells, origin, cell) >= 0 {
      slack(brief, cells, best, cell) >= slack(brief, cells, origin, cell)
    }
  }
}

spec fn beats(
  brief: Brief,
  cells: [Source],
  origins: [Size],
  cell: Int,
  best: Int,
  right: Int,
  down: Int,
) -> Bool {
  Grid { width, height } = brief.grid
  (x, y) = (cell % width + right, cell / width + down)
  if not (0 <= x < width and 0 <= y < height) { return true }
  rival = origins.get(y * width + x) else return true
  slack(brief, cells, best, cell) >= slack(brief, cells, rival, cell)
}

spec fn beats_neighbors(
  brief: Brief,
  cells: [Source],
  direction: Direction,
  origins: [Size],
  cell: Int,
  best: Int,
) -> Bool {
  origins.get(cell) is some(own)
    and slack(brief, cells, best, cell) >= slack(brief, cells, own, cell)
    and beats(brief, cells, origins, cell, best, -direction, 0)
    and beats(brief, cells, origins, cell, best, -1, -direction)
    and beats(brief, cells, origins, cell, best, 0, -direction)
    and beats(brief, cells, origins, cell, best, 1, -direction)
}

// The step from `cell` toward `origin`, which leads to a neighbor that this sweep has passed.
spec fn step_toward(width: Side, direction: Direction, origin: Int, cell: Int) -> (Int, Int) {
  (right, down) = (origin % width - cell % width, origin / width - cell / width)
  sideways = if right > 0 { 1 } else if right < 0 { -1 } else { 0 }
  if (direction == 1 and down < 0) or (direction == -1 and down > 0) {
    (sideways, -direction)
  } else {
    (-direction, 0)
  }
}

proof fn neighbors_suffice(
  brief: Brief,
  cells: [Source],
  direction: Direction,
  origins: [Size],
  cell: Int,
  best: Int,
) {
  require origins.size == cells.size == brief.grid.size(), 0 <= cell < cells.size
  require beats_neighbors(brief, cells, direction, origins, cell, best)
  require has_weighed(brief, cells, sweeps_before(direction), origins[cell], cell)
  require every other in 0..cells.size {
    if (direction == 1 and other < cell) or (direction == -1 and other > cell) {
      has_weighed(brief, cells, sweeps_before(direction) + 1, origins[other], other)
    }
  }

  claim has_weighed(brief, cells, sweeps_before(direction), best, cell)
  claim has_weighed(brief, cells, sweeps_before(direction) + 1, best, cell)

  width = brief.grid.width
  sweeps = sweeps_before(direction)
  prove every origin in 0..cells.size {
    if has_arrived(width, sweeps + 1, origin, cell)
        and not has_arrived(width, sweeps, origin, cell)
        and slack(brief, cells, origin, cell) >= 0 {
      slack(brief, cells, best, cell) >= slack(brief, cells, origin, cell)
    }
  } by {
    (right, down) = step_toward(width, direction, origin, cell)
    (x, y) = (cell % width + right, cell / width + down)
    neighbor = y * width + x
    grid.cell_at_position(brief.grid, x, y)

    // The neighbor is a step nearer to the origin and has weighed it, so its best is good enough.
    prove has_arrived(width, sweeps + 1, origin, neighbor)
    prove distance(width, origin, neighbor) == distance(width, origin, cell) - 1
    prove slack(brief, cells, origins[neighbor], neighbor) >= slack(brief, cells, origin, neighbor)
  }
}

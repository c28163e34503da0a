// A mosaic's grid, and sets of its cells. Callers name cells by rectangles. Inside the server, a
// cell is its number, counting along each row from the top left.
part proofs/masks

import json { Json }
import server/store

pub const max_side = 512

pub type Side = Int where 1 <= it <= max_side
pub type Coordinate = Int where 0 <= it < max_side

pub data Grid { width: Side, height: Side }

// A rectangle whose top left cell is (x, y). With no width or height, it's just that cell.
pub data Area is Json { x: Coordinate, y: Coordinate, width: Side = 1, height: Side = 1 }

pub spec fn Area.has(self, x: Int, y: Int) -> Bool {
  @x <= x < @x + @width and @y <= y < @y + @height
}

pub spec fn Area.overlaps(self, other: Area) -> Bool {
  @x < other.x + other.width
    and other.x < @x + @width
    and @y < other.y + other.height
    and other.y < @y + @height
}

pub fn Grid.size(self) -> Size { @width * @height }

pub fn Grid.cell(self, x: Int, y: Int) -> Int { y * @width + x }

// The x and y of a cell.
pub fn Grid.position(self, cell: Int) -> (Int, Int) { (cell % @width, cell / @width) }

pub proof fn cell_at_position(grid: Grid, x: Int, y: Int) {
  require 0 <= x < grid.width, 0 <= y < grid.height
  claim 0 <= y * grid.width + x < grid.width * grid.height
  claim (y * grid.width + x) % grid.width == x and (y * grid.width + x) / grid.width == y
}

// The cells to the left, to the right, above and below.
pub fn Grid.neighbors(self, cell: Size) -> [Size?; 4] {
  x = cell % @width
  [
    if x > 0 { some(cell - 1) } else { none },
    if x + 1 < @width { some(cell + 1) } else { none },
    if cell >= @width { some(cell - @width) } else { none },
    if cell + @width < @size() { some(cell + @width) } else { none },
  ]
}

pub fn Grid.contains(self, area: Area) -> Bool {
  area.x + area.width <= @width and area.y + area.height <= @height
}

pub spec fn Grid.is_in_any(self, areas: [Area], cell: Int) -> Bool {
  any area in areas { area.has(cell % @width, cell / @width) }
}

// Returns whether each cell is in any of the areas. They may overlap, so this marks their edges and
// then adds those up, where filling each one could take as long as the whole grid.
pub fn Grid.mask(self, areas: [Area]) -> List<Bool> {
  require areas.all(area => @contains(area))
  claim result.size == @size()
  claim every cell in 0..@size() { result[cell] == @is_in_any(areas, cell) }

  stride = @width + 1
  var corners = List.filled(stride * (@height + 1), 0)
  for done, Area { x, y, width, height } in areas {
    invariant corners.size == stride * (@height + 1)
    invariant every at in 0..corners.size { corners[at] == corners_at(areas[..done], stride, at) }

    corners[y * stride + x] += 1
    corners[y * stride + x + width] -= 1
    corners[(y + height) * stride + x] -= 1
    corners[(y + height) * stride + x + width] += 1
  }

  var mask = List<Bool>(), columns = List.filled(@width, 0)
  for y in 0..@height {
    invariant columns.size == @width and mask.size == y * @width
    invariant every x in 0..@width { columns[x] == sides_at(areas, x, y - 1) }
    invariant every cell in 0..mask.size { mask[cell] == @is_in_any(areas, cell) }

    var depth = 0
    for x in 0..@width {
      invariant columns.size == @width and mask.size == y * @width + x
      invariant every other in 0..@width {
        columns[other] == sides_at(areas, other, if other < x { y } else { y - 1 })
      }

      invariant depth == depth_at(areas, x - 1, y)
      invariant every cell in 0..mask.size { mask[cell] == @is_in_any(areas, cell) }

      proof marks_add_up(self, areas, x, y)
      proof cell_at_position(self, x, y)
      columns[x] += corners[y * stride + x]
      depth += columns[x]
      mask.push(depth > 0)
    }
  }

  mask
}

// Describes a set as rectangles that don't overlap: each row's runs, with equal runs stacked.
pub fn Grid.areas(self, set: CellSet) -> List<Area> {
  claim every cell: u32 { @is_in_any(result, cell) == set.cells.has(cell) }

  var runs = List<Area>()
  for done, cell in set.cells {
    invariant every run in runs { run.height == 1 }
    invariant every other: u32 { @is_in_any(runs, other) == set.cells[..done].has(other) }

    (x, y) = @position(cell)
    if runs.last() is some(run) and run.y == y and run.x + run.width == x {
      runs[runs.size - 1].width += 1
    } else {
      runs.push(Area { x, y })
    }
  }

  var areas = List<Area>(), lowest = Map<(Int, Int), Int>()  // by x and width
  for done, run in runs {
    invariant every (x, width), at in lowest {
      0 <= at < areas.size and areas[at].x == x and areas[at].width == width
    }

    invariant every cell: u32 { @is_in_any(areas, cell) == @is_in_any(runs[..done], cell) }

    if lowest.get((run.x, run.width)) is some(at) and areas[at].y + areas[at].height == run.y {
      areas[at].height += 1
    } else {
      lowest[(run.x, run.width)] = areas.size
      areas.push(run)
    }
  }

  areas
}

pub type CellSet { pub readonly cells: List<u32> }
  claim @cells.is_sorted()

pub CellSet is store.Row, Equal

pub fn Grid.cells_where(self, is_wanted: pure fn(Size) -> Bool) -> CellSet {
  claim every cell in result.cells { cell < @size() and is_wanted(cell) }
  claim every cell in 0..@size() {
    if is_wanted(cell) { result.cells.has(u32(cell)) }
  }

  var cells = List<u32>()
  for cell in 0..@size() {
    if is_wanted(cell) { cells.push(u32(cell)) }
  }

  CellSet { cells }
}

pub fn CellSet.size(self) -> Size { @cells.size }

pub fn CellSet.filter(self, is_wanted: pure fn(u32) -> Bool) -> CellSet {
  CellSet { cells: @cells.filter(cell => is_wanted(cell)) }
}

pub fn CellSet.has(self, cell: Int) -> Bool {
  claim result == any member in @cells { member == cell }

  at = @cells.partition_point(member => member < cell)
  at < @cells.size and @cells[at] == cell
}

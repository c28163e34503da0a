// Patches, which are cells that join up side by side, and what it costs to give one another scene.
import ./brief { Brief, Source }
import ./grid { Grid }

// One of a patch's outer edges, as the cells on either side of it.
pub data Edge { inside: Size, outside: Size }

pub data Patch { cells: List<Size>, border: List<Edge> }

// Marks the cells that each search reaches with its number, so that no search has to clear them.
pub type Finder { grid: Grid, reached_by: List<Int>, searches: Int = 0 }

pub fn Finder.new(grid: Grid) -> Finder { Finder { grid, reached_by: List.filled(grid.size(), 0) } }

// Returns the cells that can be reached from `start` through cells that belong.
pub fn Finder.patch_at(edit self, start: Size, belongs: pure fn(Size) -> Bool) -> Patch {
  claim every cell in result.cells { cell == start or belongs(cell) }

  @searches += 1
  @reached_by[start] = @searches
  var cells: List<Size> = [start], border = List<Edge>(), done = 0
  while done < cells.size {
    for side in @grid.neighbors(cells[done]) {
      neighbor = side else continue
      if @reached_by[neighbor] == @searches { continue }
      if belongs(neighbor) {
        @reached_by[neighbor] = @searches
        cells.push(neighbor)
      } else {
        border.push(Edge { inside: cells[done], outside: neighbor })
      }
    }

    done += 1
  }

  Patch { cells, border }
}

// How much the plan's cost would rise if all of this patch went to scene `to`. It may have several
// scenes now, but no gaps.
pub fn Patch.cost_of_change(self, brief: Brief, prices: [Int], plan: [Source], to: u16) -> Int {
  price = @cells.sum(cell => prices[plan[cell] else panic("a patch has no gaps")])
  seams_left = @border.count(edge => is_seam(to, plan[edge.outside]))
  @cells.size * prices[to]
    - price
    + brief.settings.seam_weight * (seams_left - @seam_count(brief.grid, plan))
}

// The seams in and around a patch.
fn Patch.seam_count(self, grid: Grid, plan: [Source]) -> Int {
  around = @border.count(edge => is_seam(plan[edge.inside], plan[edge.outside]))
  if @cells.all(cell => plan[cell] == plan[@cells[0]]) { return around }

  var sides = around  // This counts both sides of each seam.
  for cell in @cells {
    for side in grid.neighbors(cell) {
      if is_seam(plan[cell], plan[side else continue]) { sides += 1 }
    }
  }

  sides / 2
}

// An edge with a gap is never a seam.
fn is_seam(a: Source, b: Source) -> Bool { a is not none and b is not none and a != b }

pub fn Patch.paint(self, number: u16, edit plan: List<Source>) {
  claim plan.size == old plan.size
  claim every cell in 0..plan.size {
    plan[cell] == if @cells.has(cell) { some(number) } else { (old plan)[cell] }
  }

  for cell in @cells { plan[cell] = number }
}

// Patches, which are cells that join up side by side, and what it costs to give one another scene.
import ./brief { Brief, Source }
import ./grid { Grid }

// `border` has the cell across each of the patch's outer edges, so it may have one several times.
pub data Patch { cells: List<Size>, border: List<Size> }

// Marks the cells that each search reaches with its number, so that no search has to clear them.
pub type Finder { grid: Grid, reached_by: List<Int>, searches: Int = 0 }

pub fn Finder.new(grid: Grid) -> Finder { Finder { grid, reached_by: List.filled(grid.size(), 0) } }

// Returns the cells that can be reached from `start` through cells that belong.
pub fn Finder.patch_at(edit self, start: Size, belongs: pure fn(Size) -> Bool) -> Patch {
  claim every cell in result.cells { cell == start or belongs(cell) }

  @searches += 1
  @reached_by[start] = @searches
  var cells: List<Size> = [start], border = List<Size>(), done = 0
  while done < cells.size {
    for side in @grid.neighbors(cells[done]) {
      neighbor = side else continue
      if @reached_by[neighbor] == @searches { continue }
      if belongs(neighbor) {
        @reached_by[neighbor] = @searches
        cells.push(neighbor)
      } else {
        border.push(neighbor)
      }
    }

    done += 1
  }

  Patch { cells, border }
}

// How much the plan's cost would rise if this patch went from scene `from` to scene `to`. An edge
// with a third scene is a seam either way, and one with a gap never is.
pub fn Patch.cost_of_change(
  self,
  brief: Brief,
  prices: [Int],
  plan: [Source],
  from: u16,
  to: u16,
) -> Int {
  seams_made = @border.count(cell => plan[cell] == from)
  seams_healed = @border.count(cell => plan[cell] == to)
  @cells.size * (prices[to] - prices[from])
    + brief.settings.seam_weight * (seams_made - seams_healed)
}

pub fn Patch.paint(self, number: u16, edit plan: List<Source>) {
  claim plan.size == old plan.size
  claim every cell in 0..plan.size {
    plan[cell] == if @cells.has(cell) { some(number) } else { (old plan)[cell] }
  }

  for cell in @cells { plan[cell] = number }
}

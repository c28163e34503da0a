// An editor's pins, each of which chooses the scene for an area.
import ./brief { Brief, Source }
import ./grid { Area, Grid }

pub data Pin { area: Area, scene: u16 }

// Whether every cell of the pin's area names its scene.
pub spec fn Pin.is_held(self, grid: Grid, cells: [Source]) -> Bool {
  every y in @area.y..@area.y + @area.height {
    every x in @area.x..@area.x + @area.width {
      cells.get(y * grid.width + x) == some(some(@scene))
    }
  }
}

pub spec fn Pin.is_lost(self, brief: Brief) -> Bool {
  brief.scenes.get(@scene)?.withdrawal is not none
}

pub type PinFault = outside_grid | overlapping | unusable | outside_repair

// (x, y) is a cell at which a pin can't be honored.
pub data BadPin { fault: PinFault, x: Int, y: Int }

// Returns the scene that each cell is pinned to, if any.
pub fn by_cell(grid: Grid, pins: [Pin]) -> List<Source> {
  claim if succeeds {
    result.size == grid.size() and every pin in pins { pin.is_held(grid, result) }
  }

  var pinned = List<Source>.filled(grid.size(), none)
  for Pin { area, scene } in pins {
    if not grid.contains(area) { fail BadPin { fault: :outside_grid, x: area.x, y: area.y } }
    for y in area.y..area.y + area.height {
      for x in area.x..area.x + area.width {
        if pinned[grid.cell(x, y)] is not none { fail BadPin { fault: :overlapping, x, y } }
        pinned[grid.cell(x, y)] = scene
      }
    }
  }

  pinned
}

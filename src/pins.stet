// An editor's pins, each of which chooses the scene for an area.
import json { Json }
import ./brief { Brief, Source }
import ./grid { Area, Grid, cell_at_position }

pub data Pin { area: Area, scene: u16 }

// A pin as callers write and read it.
pub data NamedPin is Json { scene: Text, area: Area }

// Whether every cell of the pin's area names its scene.
pub spec fn Pin.is_held(self, grid: Grid, cells: [Source]) -> Bool {
  every y in @area.y..@area.y + @area.height {
    every x in @area.x..@area.x + @area.width {
      cells.get(y * grid.width + x) == some(some(@scene))
    }
  }
}

pub spec fn Pin.is_lost(self, brief: Brief) -> Bool {
  brief.scenes.get(@scene)?.withdrawal is not none
}

// Whether the pins are inside the grid, and no two of them overlap.
pub spec fn are_apart(grid: Grid, pins: [Pin]) -> Bool {
  every at, pin in pins {
    pin.area.x + pin.area.width <= grid.width
      and pin.area.y + pin.area.height <= grid.height
      and every earlier in 0..at { not pins[earlier].area.overlaps(pin.area) }
  }
}

// Whether the pins are apart, and each one's scene can supply all of its area.
pub spec fn are_usable(brief: Brief, pins: [Pin]) -> Bool {
  are_apart(brief.grid, pins) and every pin in pins {
    every cell in 0..brief.grid.size() {
      if pin.area.has(cell % brief.grid.width, cell / brief.grid.width) {
        brief.may_pin_spec(pin.scene, cell)
      }
    }
  }
}

pub type PinFault = outside_grid | overlapping | unusable | outside_repair | outside_scope

// (x, y) is a cell at which a pin can't be honored.
pub data BadPin { fault: PinFault, x: Int, y: Int }

// Returns the scene that each cell is pinned to, if any.
pub fn by_cell(grid: Grid, pins: [Pin]) -> List<Source> {
  claim if succeeds {
    result.size == grid.size() and every pin in pins { pin.is_held(grid, result) }
  }

  // Nothing else is pinned, and only pins that overlap or leave the grid are refused.
  claim if succeeds {
    every cell, source in result {
      if source is some(number) { is_pinned(grid, pins, cell, number) }
    }
  }

  claim if are_apart(grid, pins) { succeeds }

  var pinned = List<Source>.filled(grid.size(), none)
  for at, Pin { area, scene } in pins {
    invariant every cell, source in pinned {
      if source is some(number) { is_pinned(grid, pins[..at], cell, number) }
    }

    if not grid.contains(area) { fail BadPin { fault: :outside_grid, x: area.x, y: area.y } }
    spec before = pinned
    for y in area.y..area.y + area.height {
      invariant every cell in 0..pinned.size {
        pinned[cell] == before[cell]
          or (pinned[cell] == scene
            and area.has(cell % grid.width, cell / grid.width)
            and cell / grid.width < y)
      }

      for x in area.x..area.x + area.width {
        if pinned[grid.cell(x, y)] is not none { fail BadPin { fault: :overlapping, x, y } }
        pinned[grid.cell(x, y)] = scene
      }
    }
  }

  pinned
}

// Whether the pins are inside the grid, and these cells hold them all.
pub fn are_held(grid: Grid, pins: [Pin], cells: [Source]) -> Bool {
  claim if result {
    every pin in pins { pin.is_held(grid, cells) }
  }

  pinned = by_cell(grid, pins) catch _ { return false }
  for cell, source in pinned {
    if source is not none and cells.get(cell) != some(source) { return false }
  }

  true
}

pub spec fn is_pinned(grid: Grid, pins: [Pin], cell: Int, number: u16) -> Bool {
  any pin in pins {
    pin.scene == number and pin.area.has(cell % grid.width, cell / grid.width)
  }
}

pub proof fn held_at(grid: Grid, pins: [Pin], cells: [Source], cell: Int, number: u16) {
  require is_pinned(grid, pins, cell, number), every pin in pins { pin.is_held(grid, cells) }
  claim cells.get(cell) == some(some(number))

  prove every pin in pins {
    if pin.area.has(cell % grid.width, cell / grid.width) {
      cells.get(cell) == some(some(pin.scene))
    }
  } by {
    held_in_area(grid, pin, cells, cell % grid.width, cell / grid.width)
  }
}

proof fn held_in_area(grid: Grid, pin: Pin, cells: [Source], x: Int, y: Int) {
  require pin.is_held(grid, cells), pin.area.has(x, y)
  claim cells.get(y * grid.width + x) == some(some(pin.scene))
}

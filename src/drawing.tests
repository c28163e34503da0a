// Helpers that let a test draw scenes and plans as text, with a space between rows.
import time
import ./brief { Brief, Settings, Source }
import ./grid { Area, Grid }
import ./plan { Plan }
import ./scene { Scene, Withdrawal }
import ./scope { Bounds, Scope }

pub const today = time.Date { year: 2027, month: 3, day: 1 }

pub fn grid_of(picture: Str) -> Grid {
  rows = picture.words().list()
  Grid { width: rows[0].size, height: rows.size }
}

pub fn days_ago(days: Int) -> time.Date { today.plus_days(-days) else panic("that's a date") }

// The day is written as "06-15".
pub fn in_2026(day: Str) -> time.Date { time.Date.parse("2026-{day}") else panic("that's a date") }

// In the picture, # is a clear cell, ~ is a cloudy one, and a dot isn't covered.
pub fn drawn(name: Str, days_old: Int, picture: Str) -> Scene {
  (grid, cells) = (grid_of(picture), picture.replace(" ", ""))
  Scene {
    name,
    taken: days_ago(days_old),
    clear: Frozen.of(grid.cells_where(cell => cells[cell] == '#')),
    cloudy: Frozen.of(grid.cells_where(cell => cells[cell] == '~')),
  }
}

pub fn withdrawn(scene: Scene, margin: Int) -> Scene {
  Scene { ..scene, withdrawal: Withdrawal { reason: "striped", margin } }
}

// A brief for Ann, as today begins.
pub fn brief_for(
  width: Int,
  height: Int,
  scenes: [Scene],
  settings: Settings = Settings {},
) -> Brief {
  grid = Grid { width, height }
  bounds = Bounds(grid, Scope {})
  Brief { grid, scenes, customer: "ann", now: today.start_of_day(), settings, bounds }
}

pub fn scoped(brief: Brief, scope: Scope) -> Brief {
  Brief { ..brief, bounds: Bounds(brief.grid, scope) }
}

// The cells that are drawn as #.
pub fn region_of(picture: Str) -> List<Area> {
  grid_of(picture).areas(drawn("s", 0, picture).clear)
}

// Shows each cell as its scene's name, and a gap as a dot.
pub fn picture_of(brief: Brief, cells: [Source]) -> Text {
  names =
    cells.map(source => if source is some(number) { copy brief.scenes[number].name } else { "." })
  names.chunks(brief.grid.width).map(row => row.join("")).join(" ")
}

// The reverse, for scenes that are named a, b, c and so on.
pub fn cells_of(picture: Str) -> List<Source> {
  picture.replace(" ", "").bytes.map(c => if c == '.' { none } else { some(u16(c - 'a')) })
}

// A plan for an edition with no region.
pub fn plan_of(picture: Str) -> Plan { Plan(cells_of(picture), Bounds(grid_of(picture), Scope {})) }

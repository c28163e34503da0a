// Helpers that let a test draw scenes and plans as text, with a space between rows.
import time
import ./grid { Grid }
import ./scene { Scene }

pub const today = time.Date { year: 2027, month: 3, day: 1 }

pub fn grid_of(picture: Str) -> Grid {
  rows = picture.words().list()
  Grid { width: rows[0].size, height: rows.size }
}

// In the picture, # is a clear cell, ~ is a cloudy one, and a dot isn't covered.
pub fn drawn(name: Str, days_old: Int, picture: Str) -> Scene {
  (grid, cells) = (grid_of(picture), picture.replace(" ", ""))
  Scene {
    name,
    taken: today.plus_days(-days_old) else panic("that's a date"),
    clear: Frozen.of(grid.cells_where(cell => cells[cell] == '#')),
    cloudy: Frozen.of(grid.cells_where(cell => cells[cell] == '~')),
  }
}

// An analyst's report of why each gap is there.
import json { Json }
import ./brief { Brief }
import ./date_pins
import ./gaps { GapReason, areas_with, best_scenes, reasons_by_cell, true_reason }
import ./grid { Area, Grid }
import ./pins { NamedPin }
import ./plan { Plan, is_gap }

// The gaps that have each reason. Those that only the dates rule out come as pins that fill them.
pub data AnalystReasons is Json {
  available: List<Area>,
  dates: List<NamedPin>,
  barred: List<Area>,
  exclusive: List<Area>,
  cloudy: List<Area>,
  uncovered: List<Area>,
}

spec fn AnalystReasons.lists(self, grid: Grid, reason: GapReason, cell: Int) -> Bool {
  match reason {
    :available => grid.is_in_any(@available, cell)
    :dates => date_pins.covers(grid, @dates, cell)
    :barred => grid.is_in_any(@barred, cell)
    :exclusive => grid.is_in_any(@exclusive, cell)
    :cloudy => grid.is_in_any(@cloudy, cell)
    :uncovered => grid.is_in_any(@uncovered, cell)
  }
}

// `original` is the released plan that `stored` is a repair of, if it's a repair.
pub fn explain(brief: Brief, stored: Plan, original: Plan?) -> AnalystReasons {
  // Each gap is in the list for its true reason and in no other, and no other cell is in any.
  claim every cell in 0..brief.grid.size() {
    every reason: GapReason {
      result.lists(brief.grid, reason, cell)
        == (is_gap(brief.bounds, stored.cells, cell) and reason == true_reason(brief, cell))
    }
  }

  claim every pin in result.dates { date_pins.would_fill(brief, pin) }
  claim every pin in result.dates { date_pins.is_on_one_side(brief, original, pin) }

  best = best_scenes(brief)
  reasons = reasons_by_cell(brief, stored, best)
  AnalystReasons {
    available: areas_with(brief, reasons, :available),
    dates: date_pins.suggest(brief, reasons, best, original),
    barred: areas_with(brief, reasons, :barred),
    exclusive: areas_with(brief, reasons, :exclusive),
    cloudy: areas_with(brief, reasons, :cloudy),
    uncovered: areas_with(brief, reasons, :uncovered),
  }
}

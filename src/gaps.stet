// Why each of a plan's gaps is there, judging by the scenes as they are now. analyst_gaps.stet and
// customer_gaps.stet make their reports from this. The spec functions come first.
import ./brief { Brief, Source }
import ./grid { Area }
import ./plan { Plan, is_gap }
import ./scene { Scene }

// A gap has the first of these that fits.
pub type GapReason = available | dates | barred | exclusive | cloudy | uncovered

// A gap's reason, as README.md words it.
pub spec fn true_reason(brief: Brief, cell: Int) -> GapReason {
  count = brief.scenes.size
  if any number in 0..count { brief.may_use_spec(number, cell) } { return :available }
  if any number in 0..count { brief.may_pin_spec(number, cell) } { return :dates }
  if any number in 0..count { brief.is_usable_spec(number, cell) } { return :barred }
  if any number in 0..count { is_clear(brief, number, cell) } { return :exclusive }
  if is_under_cloud(brief.scenes, cell) { :cloudy } else { :uncovered }
}

spec fn is_clear(brief: Brief, number: Int, cell: Int) -> Bool {
  scene = brief.scenes.get(number) else return false
  scene.withdrawal is none and any clear in scene.clear.cells { clear == cell }
}

spec fn is_under_cloud(scenes: [Scene], cell: Int) -> Bool {
  any scene in scenes {
    scene.withdrawal is none and any cloudy in scene.cloudy.cells { cloudy == cell }
  }
}

// Whether `best` is clear at the cell, and gives as early a reason as any scene that is.
pub spec fn is_best(brief: Brief, cell: Int, best: Source) -> Bool {
  (if best is some(number) { is_clear(brief, number, cell) })
    and every other in 0..brief.scenes.size {
      if is_clear(brief, other, cell) {
        best is some(number)
          and Int(reason_if_clear(brief, brief.scenes[number]))
            <= Int(reason_if_clear(brief, brief.scenes[other]))
      }
    }
}

// Each cell's reason, or none if it isn't a gap.
pub fn reasons_by_cell(brief: Brief, stored: Plan, best: [Source]) -> List<GapReason?> {
  proved require best.size == brief.grid.size()
    and every cell in 0..best.size { is_best(brief, cell, best[cell]) }
  claim result.size == brief.grid.size()
  claim every cell in 0..result.size {
    result[cell]
      == if is_gap(brief.bounds, stored.cells, cell) {
        some(true_reason(brief, cell))
      } else {
        none
      }
  }

  is_clouded = clouds(brief)
  List<GapReason?>.filled_by(brief.grid.size(), cell => {
    if stored.cells[cell] is not none or not brief.bounds.has_cell(cell) { return none }
    reason_at(brief, cell, best[cell], is_clouded[cell])
  })
}

fn reason_at(brief: Brief, cell: Int, best: Source, is_clouded: Bool) -> GapReason {
  claim if brief.bounds.scope.has_cell(brief.grid, cell)
      and is_best(brief, cell, best)
      and is_clouded == is_under_cloud(brief.scenes, cell) {
    result == true_reason(brief, cell)
  }

  if best is some(number) { return reason_if_clear(brief, brief.scenes[number]) }
  if is_clouded { :cloudy } else { :uncovered }
}

pub fn areas_with(brief: Brief, reasons: [GapReason?], wanted: GapReason) -> List<Area> {
  require reasons.size == brief.grid.size()
  claim every cell in 0..reasons.size {
    brief.grid.is_in_any(result, cell) == (reasons[cell] == wanted)
  }

  brief.grid.areas(brief.grid.cells_where(cell => reasons[cell] == wanted))
}

// The reason that a gap would have if just this scene were clear there.
fn reason_if_clear(brief: Brief, scene: Scene) -> GapReason {
  if not scene.is_permitted(brief.customer, brief.now) { return :exclusive }
  if brief.bounds.bars(scene) { return :barred }
  if brief.bounds.has_date(scene.taken) { :available } else { :dates }
}

// For each cell, the clear scene that gives the earliest reason. Ties go to the one that's fewest
// days outside the dates.
pub fn best_scenes(brief: Brief) -> List<Source> {
  claim result.size == brief.grid.size()
  claim every cell in 0..result.size { is_best(brief, cell, result[cell]) }

  ranks = List.filled_by(brief.scenes.size, number => {
    scene = brief.scenes[number]
    days_outside = brief.bounds.scope.days_outside(scene.taken)
    (Int(reason_if_clear(brief, scene)), days_outside, brief.tie_break(number))
  })

  var best = List<Source>.filled(brief.grid.size(), none)
  for number, scene in brief.scenes {
    if scene.withdrawal is not none { continue }
    for cell in scene.clear.cells {
      if best[cell] is some(rival) and ranks[rival] < ranks[number] { continue }
      best[cell] = u16(number)
    }
  }

  best
}

// Whether each cell is cloudy in a scene that hasn't been withdrawn.
fn clouds(brief: Brief) -> List<Bool> {
  claim result.size == brief.grid.size()
  claim every cell in 0..result.size { result[cell] == is_under_cloud(brief.scenes, cell) }

  var is_clouded = List.filled(brief.grid.size(), false)
  for scene in brief.scenes {
    if scene.withdrawal is not none { continue }
    for cell in scene.cloudy.cells { is_clouded[cell] = true }
  }

  is_clouded
}

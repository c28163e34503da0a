// Why each of a plan's gaps is there, judging by the scenes as they are now.
import json { Json }
import ./brief { Brief, Source }
import ./grid { Area }
import ./pins { NamedPin }
import ./plan { Plan }
import ./scene { Scene }

// A gap has the first of these that fits.
type Reason = available | dates | barred | exclusive | cloudy | uncovered

// The gaps that have each reason. Those that only the dates rule out come as pins that fill them.
pub data Reasons is Json {
  available: List<Area>,
  dates: List<NamedPin>,
  barred: List<Area>,
  exclusive: List<Area>,
  cloudy: List<Area>,
  uncovered: List<Area>,
}

pub fn explain(brief: Brief, stored: Plan) -> Reasons {
  (best, is_clouded) = (best_scenes(brief), clouds(brief))
  reasons = List<Reason?>.filled_by(brief.grid.size(), cell => {
    if stored.cells[cell] is not none or not brief.bounds.has_cell(cell) { return none }
    if best[cell] is some(number) { return reason_if_clear(brief, brief.scenes[number]) }
    if is_clouded[cell] { :cloudy } else { :uncovered }
  })

  Reasons {
    available: areas_with(brief, reasons, :available),
    dates: date_pins(brief, reasons, best),
    barred: areas_with(brief, reasons, :barred),
    exclusive: areas_with(brief, reasons, :exclusive),
    cloudy: areas_with(brief, reasons, :cloudy),
    uncovered: areas_with(brief, reasons, :uncovered),
  }
}

fn areas_with(brief: Brief, reasons: [Reason?], wanted: Reason) -> List<Area> {
  brief.grid.areas(brief.grid.cells_where(cell => reasons[cell] == wanted))
}

fn date_pins(brief: Brief, reasons: [Reason?], best: [Source]) -> List<NamedPin> {
  var found = List<NamedPin>()
  for number, scene in brief.scenes {
    own = scene.clear.filter(cell => reasons[cell] == :dates and best[cell] == u16(number))
    for area in brief.grid.areas(own) { found.push(NamedPin { scene: scene.name, area }) }
  }

  found
}

// The reason that a gap would have if just this scene were clear there.
fn reason_if_clear(brief: Brief, scene: Scene) -> Reason {
  if not scene.is_permitted(brief.customer, brief.now) { return :exclusive }
  if brief.bounds.bars(scene) { return :barred }
  if brief.bounds.has_date(scene.taken) { :available } else { :dates }
}

// For each cell, the clear scene that gives the earliest reason. Ties go to the one that's fewest
// days outside the dates, then to the newer one, and then to the one that was registered first.
fn best_scenes(brief: Brief) -> List<Source> {
  ranks = brief.scenes.map(scene => {
    days_outside = brief.bounds.scope.days_outside(scene.taken)
    (Int(reason_if_clear(brief, scene)), days_outside, -scene.taken.day_number())
  })

  var best = List<Source>.filled(brief.grid.size(), none)
  for number, scene in brief.scenes {
    if scene.withdrawal is not none { continue }
    for cell in scene.clear.cells {
      if best[cell] is some(rival) and ranks[rival] <= ranks[number] { continue }
      best[cell] = u16(number)
    }
  }

  best
}

// Whether each cell is cloudy in a scene that hasn't been withdrawn.
fn clouds(brief: Brief) -> List<Bool> {
  var is_clouded = List.filled(brief.grid.size(), false)
  for scene in brief.scenes {
    if scene.withdrawal is not none { continue }
    for cell in scene.cloudy.cells { is_clouded[cell] = true }
  }

  is_clouded
}

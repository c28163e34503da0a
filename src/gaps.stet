// Why each of a plan's gaps is there, judging by the scenes as they are now.
import json { Json }
import ./brief { Brief, Settings, Source }
import ./edition { fresh_plan }
import ./grid { Area, Grid }
import ./pins { NamedPin }
import ./plan { Plan, is_gap }
import ./repair
import ./scene { Scene }

// A gap has the first of these that fits.
type Reason = available | dates | barred | exclusive | cloudy | uncovered

// The gaps that have each reason. Those that only the dates rule out come as pins that fill them.
pub data Reasons is Json {
  available: List<Area>,
  dates: List<NamedPin>,
  barred: List<Area>,
  exclusive: List<Area>,
  cloudy: List<Area>,
  uncovered: List<Area>,
}

spec fn Reasons.lists(self, grid: Grid, reason: Reason, cell: Int) -> Bool {
  match reason {
    :available => grid.is_in_any(@available, cell)
    :dates => is_pinned(grid, @dates, cell)
    :barred => grid.is_in_any(@barred, cell)
    :exclusive => grid.is_in_any(@exclusive, cell)
    :cloudy => grid.is_in_any(@cloudy, cell)
    :uncovered => grid.is_in_any(@uncovered, cell)
  }
}

spec fn is_pinned(grid: Grid, named: [NamedPin], cell: Int) -> Bool {
  any pin in named { pin.area.has(cell % grid.width, cell / grid.width) }
}

// A gap's reason, as the ticket words it.
spec fn true_reason(brief: Brief, cell: Int) -> Reason {
  count = brief.scenes.size
  if any number in 0..count { brief.may_use_spec(number, cell) } { return :available }
  if any number in 0..count { brief.may_pin_spec(number, cell) } { return :dates }
  if any number in 0..count { brief.is_usable_spec(number, cell) } { return :barred }
  if any number in 0..count { is_clear(brief, number, cell) } { return :exclusive }
  if is_under_cloud(brief.scenes, cell) { :cloudy } else { :uncovered }
}

spec fn is_clear(brief: Brief, number: Int, cell: Int) -> Bool {
  scene = brief.scenes.get(number) else return false
  scene.withdrawal is none and any clear in scene.clear.cells { clear == cell }
}

spec fn is_under_cloud(scenes: [Scene], cell: Int) -> Bool {
  any scene in scenes {
    scene.withdrawal is none and any cloudy in scene.cloudy.cells { cloudy == cell }
  }
}

// Whether the pin's scene could be pinned to all of its area.
spec fn would_fill(brief: Brief, pin: NamedPin) -> Bool {
  any number, scene in brief.scenes {
    scene.name == pin.scene and every cell in 0..brief.grid.size() {
      if pin.area.has(cell % brief.grid.width, cell / brief.grid.width) {
        brief.may_pin_spec(number, cell)
      }
    }
  }
}

// Whether the pin is wholly within the margins of the `original` plan, or wholly beyond them.
spec fn is_on_one_side(brief: Brief, original: Plan?, pin: NamedPin) -> Bool {
  released = original else return true
  lies_where(brief, released, pin, true) or lies_where(brief, released, pin, false)
}

spec fn lies_where(brief: Brief, released: Plan, pin: NamedPin, in_margin: Bool) -> Bool {
  every cell in 0..brief.grid.size() {
    if pin.area.has(cell % brief.grid.width, cell / brief.grid.width) {
      repair.is_in_margin(brief, released.cells, cell) == in_margin
    }
  }
}

// `original` is the released plan that `stored` is a repair of, if it's a repair.
pub fn explain(brief: Brief, stored: Plan, original: Plan?) -> Reasons {
  // Each gap is in the list for its true reason and in no other, and no other cell is in any.
  claim every cell in 0..brief.grid.size() {
    every reason: Reason {
      result.lists(brief.grid, reason, cell)
        == (is_gap(brief.bounds, stored.cells, cell) and reason == true_reason(brief, cell))
    }
  }

  claim every pin in result.dates { would_fill(brief, pin) }
  claim every pin in result.dates { is_on_one_side(brief, original, pin) }

  best = best_scenes(brief)
  reasons = reasons_by_cell(brief, stored, best)
  Reasons {
    available: areas_with(brief, reasons, :available),
    dates: date_pins(brief, reasons, best, original),
    barred: areas_with(brief, reasons, :barred),
    exclusive: areas_with(brief, reasons, :exclusive),
    cloudy: areas_with(brief, reasons, :cloudy),
    uncovered: areas_with(brief, reasons, :uncovered),
  }
}

// A customer's simpler form of the reasons, which names no scene.
pub data CustomerReasons is Json {
  available: List<Area>,
  dates: List<Area>,
  cloudy: List<Area>,
  unavailable: List<Area>,
}

// Whether each gap is in the list for its true reason and in no other, and no other cell is in any.
pub spec fn CustomerReasons.explains(self, brief: Brief, stored: Plan) -> Bool {
  every cell in 0..brief.grid.size() {
    is_listed = is_gap(brief.bounds, stored.cells, cell)
    reason = true_customer_reason(brief, cell)
    brief.grid.is_in_any(@available, cell) == (is_listed and reason is :available)
      and brief.grid.is_in_any(@dates, cell) == (is_listed and reason is :dates)
      and brief.grid.is_in_any(@cloudy, cell) == (is_listed and reason is :cloudy)
      and brief.grid.is_in_any(@unavailable, cell) == (is_listed and reason is :unavailable)
  }
}

type CustomerReason = available | dates | cloudy | unavailable

// What a customer is told of a gap, as the ticket words it.
spec fn true_customer_reason(brief: Brief, cell: Int) -> CustomerReason {
  count = brief.scenes.size
  if any number in 0..count { brief.may_use_spec(number, cell) } { return :available }
  if any number in 0..count { brief.may_pin_spec(number, cell) } { return :dates }
  is_clouded = any scene in brief.scenes {
    brief.is_offered_spec(scene) and any cloudy in scene.cloudy.cells { cloudy == cell }
  }

  if is_clouded { :cloudy } else { :unavailable }
}

// This judges by the scenes on offer alone, so no gap is `barred` or `exclusive`, and the others
// leave no trace.
pub fn explain_to_customer(brief: Brief, stored: Plan) -> CustomerReasons {
  claim result.explains(brief, stored)

  offered = brief.on_offer()
  reasons = reasons_by_cell(offered, stored, best_scenes(offered))
  CustomerReasons {
    available: areas_with(offered, reasons, :available),
    dates: areas_with(offered, reasons, :dates),
    cloudy: areas_with(offered, reasons, :cloudy),
    unavailable: areas_with(offered, reasons, :uncovered),
  }
}

// A gap is `available` exactly when a new edition, with the same scope and no pins, would fill it.
// Nothing calls this.
pub fn available_means_fillable(brief: Brief, stored: Plan, settings: Settings) -> ProofOnly<Bool> {
  claim succeeds and result

  available = explain_to_customer(brief, stored).available
  fresh = fresh_plan(Brief { ..brief, settings }, [])
  proof_only(
    every cell in 0..brief.grid.size() {
      brief.grid.is_in_any(available, cell)
        == (is_gap(brief.bounds, stored.cells, cell) and fresh.cells[cell] is not none)
    }
  )
}

// Each cell's reason, or none if it isn't a gap.
fn reasons_by_cell(brief: Brief, stored: Plan, best: [Source]) -> List<Reason?> {
  proved require best.size == brief.grid.size()
    and every cell in 0..best.size { is_best(brief, cell, best[cell]) }
  claim result.size == brief.grid.size()
  claim every cell in 0..result.size {
    result[cell]
      == if is_gap(brief.bounds, stored.cells, cell) {
        some(true_reason(brief, cell))
      } else {
        none
      }
  }

  is_clouded = clouds(brief)
  List<Reason?>.filled_by(brief.grid.size(), cell => {
    if stored.cells[cell] is not none or not brief.bounds.has_cell(cell) { return none }
    reason_at(brief, cell, best[cell], is_clouded[cell])
  })
}

fn reason_at(brief: Brief, cell: Int, best: Source, is_clouded: Bool) -> Reason {
  claim if brief.bounds.scope.has_cell(brief.grid, cell)
      and is_best(brief, cell, best)
      and is_clouded == is_under_cloud(brief.scenes, cell) {
    result == true_reason(brief, cell)
  }

  if best is some(number) { return reason_if_clear(brief, brief.scenes[number]) }
  if is_clouded { :cloudy } else { :uncovered }
}

fn areas_with(brief: Brief, reasons: [Reason?], wanted: Reason) -> List<Area> {
  require reasons.size == brief.grid.size()
  claim every cell in 0..reasons.size {
    brief.grid.is_in_any(result, cell) == (reasons[cell] == wanted)
  }

  brief.grid.areas(brief.grid.cells_where(cell => reasons[cell] == wanted))
}

// An editor can't pin a change beyond a repair's margins, so each pin stops at their edge.
fn date_pins(brief: Brief, reasons: [Reason?], best: [Source], original: Plan?) -> List<NamedPin> {
  proved require reasons.size == best.size == brief.grid.size() and every cell in 0..reasons.size {
    if reasons[cell] == :dates {
      best[cell] is some(number) and brief.may_pin_spec(number, cell)
    }
  }

  claim every cell in 0..reasons.size {
    is_pinned(brief.grid, result, cell) == (reasons[cell] == :dates)
  }

  claim every pin in result {
    would_fill(brief, pin) and is_on_one_side(brief, original, pin)
  }

  in_margin = match original {
    some(released) => repair.margin_mask(brief, released.cells)
    none => List.filled(brief.grid.size(), false)
  }

  var found = List<NamedPin>()
  for number, scene in brief.scenes {
    invariant every pin in found {
      would_fill(brief, pin) and is_on_one_side(brief, original, pin)
    }

    invariant every cell in 0..reasons.size {
      is_pinned(brief.grid, found, cell)
        == (reasons[cell] == :dates and best[cell] is some(owner) and owner < number)
    }

    own = scene.clear.filter(cell => reasons[cell] == :dates and best[cell] == u16(number))
    within = brief.grid.areas(own.filter(cell => in_margin[cell]))
    beyond = brief.grid.areas(own.filter(cell => not in_margin[cell]))
    found += (within + beyond).map(area => NamedPin { scene: scene.name, area })
  }

  found
}

// The reason that a gap would have if just this scene were clear there.
fn reason_if_clear(brief: Brief, scene: Scene) -> Reason {
  if not scene.is_permitted(brief.customer, brief.now) { return :exclusive }
  if brief.bounds.bars(scene) { return :barred }
  if brief.bounds.has_date(scene.taken) { :available } else { :dates }
}

// Whether `best` is clear at the cell, and gives as early a reason as any scene that is.
spec fn is_best(brief: Brief, cell: Int, best: Source) -> Bool {
  (if best is some(number) { is_clear(brief, number, cell) })
    and every other in 0..brief.scenes.size {
      if is_clear(brief, other, cell) {
        best is some(number)
          and Int(reason_if_clear(brief, brief.scenes[number]))
            <= Int(reason_if_clear(brief, brief.scenes[other]))
      }
    }
}

// For each cell, the clear scene that gives the earliest reason. Ties go to the one that's fewest
// days outside the dates.
fn best_scenes(brief: Brief) -> List<Source> {
  claim result.size == brief.grid.size()
  claim every cell in 0..result.size { is_best(brief, cell, result[cell]) }

  ranks = List.filled_by(brief.scenes.size, number => {
    scene = brief.scenes[number]
    days_outside = brief.bounds.scope.days_outside(scene.taken)
    (Int(reason_if_clear(brief, scene)), days_outside, brief.tie_break(number))
  })

  var best = List<Source>.filled(brief.grid.size(), none)
  for number, scene in brief.scenes {
    if scene.withdrawal is not none { continue }
    for cell in scene.clear.cells {
      if best[cell] is some(rival) and ranks[rival] < ranks[number] { continue }
      best[cell] = u16(number)
    }
  }

  best
}

// Whether each cell is cloudy in a scene that hasn't been withdrawn.
fn clouds(brief: Brief) -> List<Bool> {
  claim result.size == brief.grid.size()
  claim every cell in 0..result.size { result[cell] == is_under_cloud(brief.scenes, cell) }

  var is_clouded = List.filled(brief.grid.size(), false)
  for scene in brief.scenes {
    if scene.withdrawal is not none { continue }
    for cell in scene.cloudy.cells { is_clouded[cell] = true }
  }

  is_clouded
}

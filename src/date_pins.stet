// The pins under `dates` in an analyst's report, which would fill the gaps that only the scope's
// dates leave. The spec functions come first.
import ./brief { Brief, Source }
import ./gaps { GapReason }
import ./grid { CellSet, Grid }
import ./pins { NamedPin }
import ./plan { Plan }
import ./repair

// Whether any of the pins has the cell in its area.
pub spec fn covers(grid: Grid, named: [NamedPin], cell: Int) -> Bool {
  any pin in named { pin.area.has(cell % grid.width, cell / grid.width) }
}

// Whether the pin's scene could be pinned to all of its area.
pub spec fn would_fill(brief: Brief, pin: NamedPin) -> Bool {
  any number, scene in brief.scenes {
    scene.name == pin.scene and every cell in 0..brief.grid.size() {
      if pin.area.has(cell % brief.grid.width, cell / brief.grid.width) {
        brief.may_pin_spec(number, cell)
      }
    }
  }
}

// Whether the pin is wholly within the margins of the `original` plan, or wholly beyond them.
pub spec fn is_on_one_side(brief: Brief, original: Plan?, pin: NamedPin) -> Bool {
  released = original else return true
  lies_where(brief, released, pin, true) or lies_where(brief, released, pin, false)
}

spec fn lies_where(brief: Brief, released: Plan, pin: NamedPin, in_margin: Bool) -> Bool {
  every cell in 0..brief.grid.size() {
    if pin.area.has(cell % brief.grid.width, cell / brief.grid.width) {
      repair.is_in_margin(brief, released.cells, cell) == in_margin
    }
  }
}

// Whether `in_margin` marks just the margins of the `original` plan, if there is one.
spec fn marks_margins(brief: Brief, original: Plan?, in_margin: [Bool]) -> Bool {
  released = original else return true
  every cell in 0..in_margin.size {
    in_margin[cell] == repair.is_in_margin(brief, released.cells, cell)
  }
}

// An editor can't pin a change beyond a repair's margins, so each pin stops at their edge.
pub fn suggest(
  brief: Brief,
  reasons: [GapReason?],
  best: [Source],
  original: Plan?,
) -> List<NamedPin> {
  proved require reasons.size == best.size == brief.grid.size() and every cell in 0..reasons.size {
    if reasons[cell] == :dates {
      best[cell] is some(number) and brief.may_pin_spec(number, cell)
    }
  }

  claim every cell in 0..reasons.size {
    covers(brief.grid, result, cell) == (reasons[cell] == :dates)
  }

  claim every pin in result {
    would_fill(brief, pin) and is_on_one_side(brief, original, pin)
  }

  in_margin = match original {
    some(released) => repair.margin_mask(brief, released.cells)
    none => List.filled(brief.grid.size(), false)
  }

  var found = List<NamedPin>()
  for number, scene in brief.scenes {
    invariant every pin in found {
      would_fill(brief, pin) and is_on_one_side(brief, original, pin)
    }

    invariant every cell in 0..reasons.size {
      covers(brief.grid, found, cell)
        == (reasons[cell] == :dates and best[cell] is some(owner) and owner < number)
    }

    own = scene.clear.filter(cell => reasons[cell] == :dates and best[cell] == u16(number))
    found += pins_over(brief, number, own, in_margin)
  }

  found
}

// Pins of one scene that have just these cells, with those in the margins first.
fn pins_over(brief: Brief, number: Int, set: CellSet, in_margin: [Bool]) -> List<NamedPin> {
  proved require in_margin.size == brief.grid.size()
    and every cell in set.cells { brief.may_pin_spec(number, cell) }
  claim every cell in 0..brief.grid.size() {
    covers(brief.grid, result, cell) == set.cells.has(u32(cell))
  }

  claim every pin in result { would_fill(brief, pin) }
  claim every original: Plan? {
    if marks_margins(brief, original, in_margin) {
      every pin in result { is_on_one_side(brief, original, pin) }
    }
  }

  within = brief.grid.areas(set.filter(cell => in_margin[cell]))
  beyond = brief.grid.areas(set.filter(cell => not in_margin[cell]))
  (within + beyond).map(area => NamedPin { scene: brief.scenes[number].name, area })
}

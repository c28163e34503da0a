// The pins under `dates` in an analyst's report, which would fill the gaps that only the scope's
// dates leave. The spec functions come first.
import ./brief { Brief, Source }
import ./gaps { GapReason }
import ./grid { Grid }
import ./pins { NamedPin }
import ./plan { Plan }
import ./repair

// Whether any of the pins has the cell in its area.
pub spec fn covers(grid: Grid, named: [NamedPin], cell: Int) -> Bool {
  any pin in named { pin.area.has(cell % grid.width, cell / grid.width) }
}

// Whether the pin's scene could be pinned to all of its area.
pub spec fn would_fill(brief: Brief, pin: NamedPin) -> Bool {
  any number, scene in brief.scenes {
    scene.name == pin.scene and every cell in 0..brief.grid.size() {
      if pin.area.has(cell % brief.grid.width, cell / brief.grid.width) {
        brief.may_pin_spec(number, cell)
      }
    }
  }
}

// Whether the pin is wholly within the margins of the `original` plan, or wholly beyond them.
pub spec fn is_on_one_side(brief: Brief, original: Plan?, pin: NamedPin) -> Bool {
  released = original else return true
  lies_where(brief, released, pin, true) or lies_where(brief, released, pin, false)
}

spec fn lies_where(brief: Brief, released: Plan, pin: NamedPin, in_margin: Bool) -> Bool {
  every cell in 0..brief.grid.size() {
    if pin.area.has(cell % brief.grid.width, cell / brief.grid.width) {
      repair.is_in_margin(brief, released.cells, cell) == in_margin
    }
  }
}

// An editor can't pin a change beyond a repair's margins, so each pin stops at their edge.
pub fn suggest(
  brief: Brief,
  reasons: [GapReason?],
  best: [Source],
  original: Plan?,
) -> List<NamedPin> {
  proved require reasons.size == best.size == brief.grid.size() and every cell in 0..reasons.size {
    if reasons[cell] == :dates {
      best[cell] is some(number) and brief.may_pin_spec(number, cell)
    }
  }

  claim every cell in 0..reasons.size {
    covers(brief.grid, result, cell) == (reasons[cell] == :dates)
  }

  claim every pin in result {
    would_fill(brief, pin) and is_on_one_side(brief, original, pin)
  }

  in_margin = match original {
    some(released) => repair.margin_mask(brief, released.cells)
    none => List.filled(brief.grid.size(), false)
  }

  var found = List<NamedPin>()
  for number, scene in brief.scenes {
    invariant every pin in found {
      would_fill(brief, pin) and is_on_one_side(brief, original, pin)
    }

    invariant every cell in 0..reasons.size {
      covers(brief.grid, found, cell)
        == (reasons[cell] == :dates and best[cell] is some(owner) and owner < number)
    }

    own = scene.clear.filter(cell => reasons[cell] == :dates and best[cell] == u16(number))
    within = brief.grid.areas(own.filter(cell => in_margin[cell]))
    beyond = brief.grid.areas(own.filter(cell => not in_margin[cell]))
    found += (within + beyond).map(area => NamedPin { scene: scene.name, area })
  }

  found
}

// An edition, which is one customer's plan for a mosaic, and how it's drafted.
import ./brief { Brief, Settings, Source }
import ./pins { Pin }
import ./plan { Plan }
import ./planner
import ./repair

// `revision` goes up each time that the edition is planned again.
pub data Edition {
  mosaic: Text,
  customer: Text,
  settings: Settings,
  pins: List<Pin>,
  dropped_pins: List<Pin> = [],  // lost to withdrawals since an editor last set the pins
  plan: Plan,
  revision: Int = 1,
  released_at: Moment? = none,
  repairs: Text? = none,  // the id of the released edition that this is a repair of
}

pub fn Edition.is_released(self) -> Bool { @released_at is not none }

// Plans the whole grid.
pub fn fresh_plan(brief: Brief, chosen: [Pin]) -> Plan {
  claim if succeeds {
    result.cells.size == brief.grid.size() and every cell in 0..result.cells.size {
      planner.is_supplied(brief, cell, result.cells[cell])
    }
  }

  claim if succeeds {
    every pin in chosen { pin.is_held(brief.grid, result.cells) }
  }

  size = brief.grid.size()
  (blank, everywhere) = (List<Source>.filled(size, none), List.filled(size, true))
  Plan(planner.arrange(brief, blank, everywhere, pins.by_cell(brief.grid, chosen)))
}

// The next revision, with its withdrawn scenes repaired. `original` is as for `repair.mend`.
pub fn Edition.mended(self, brief: Brief, original: Plan) -> Edition {
  kept = @pins.filter(pin => brief.scenes[pin.scene].withdrawal is none)
  dropped = @pins.filter(pin => brief.scenes[pin.scene].withdrawal is not none)
  Edition {
    ..self,
    pins: kept,
    dropped_pins: @dropped_pins + dropped,
    plan: repair.mend(brief, original, @plan, kept),
    revision: @revision + 1,
  }
}

// The first draft of a released edition's repair.
pub fn Edition.first_repair(self, id: Str, brief: Brief) -> Edition {
  unreleased = Edition { ..self, dropped_pins: [], released_at: none, repairs: id }
  Edition { ..unreleased.mended(brief, @plan), revision: 1 }
}

// The next revision, with the brief's settings and these pins. A repair starts again from the
// `original` plan, and stays within its margins.
pub fn Edition.redrafted(self, brief: Brief, original: Plan?, chosen: [Pin]) -> Edition {
  plan = match original {
    some(released) => repair.mend(brief, released, released, chosen)
    none => fresh_plan(brief, chosen)
  }

  Edition {
    ..self,
    settings: brief.settings,
    pins: chosen,
    dropped_pins: [],
    plan,
    revision: @revision + 1,
  }
}

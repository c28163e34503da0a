// An edition, which is one customer's plan for a mosaic, and how it's drafted.
import ./brief { Brief, Settings, Source }
import ./grid { Grid }
import ./pins { Pin }
import ./plan { Plan }
import ./planner
import ./repair
import ./scope { Scope }

// `revision` goes up each time that the edition is planned again.
pub data Edition {
  mosaic: Text,
  customer: Text,
  settings: Settings,
  scope: Frozen<Scope> = Frozen.of(Scope {}),  // shared, since every read would otherwise copy it
  pins: List<Pin>,
  dropped_pins: List<Pin> = [],  // lost to withdrawals since an editor last set the pins
  plan: Plan,
  revision: Int = 1,
  released_at: Moment? = none,
  repairs: Text? = none,  // the id of the released edition that this is a repair of
}

pub fn Edition.is_released(self) -> Bool { @released_at is not none }

pub spec fn Edition.holds_pins(self, grid: Grid) -> Bool {
  every pin in @pins { pin.is_held(grid, @plan.cells) }
}

// Whether each pin that a repair would keep could be honored again.
pub spec fn Edition.can_keep_pins(self, brief: Brief) -> Bool {
  @holds_pins(brief.grid) and pins.are_usable(brief, @pins.filter(pin => not pin.is_lost(brief)))
}

// Whether each cell names a scene that can supply it, or names none because none can.
pub spec fn is_complete(brief: Brief, chosen: [Pin], plan: Plan) -> Bool {
  plan.cells.size == brief.grid.size()
    and plan.counts_gaps(brief.bounds)
    and every cell in 0..plan.cells.size {
      planner.is_planned(brief, chosen, cell, plan.cells[cell])
    }
}

// Whether this is a repair of `before`, for the same customer and with the pins that can be kept.
pub spec fn Edition.is_mended_from(self, before: Edition, brief: Brief, original: Plan) -> Bool {
  @mosaic == before.mosaic
    and @customer == before.customer
    and @settings == before.settings
    and @scope == before.scope
    and @pins == before.pins.filter(pin => not pin.is_lost(brief))
    and @holds_pins(brief.grid)
    and @plan.counts_gaps(brief.bounds)
    and repair.is_repair(brief, @pins, original.cells, before.plan.cells, @plan.cells)
}

// Whether this is planned from nothing, or else as a new repair of the `original` plan.
pub spec fn Edition.is_planned_from(self, brief: Brief, original: Plan?) -> Bool {
  @holds_pins(brief.grid) and @plan.counts_gaps(brief.bounds) and match original {
    some(released) => repair.is_repair(brief, @pins, released.cells, released.cells, @plan.cells)
    none => is_complete(brief, @pins, @plan)
  }
}

// Plans the whole region.
pub fn fresh_plan(brief: Brief, chosen: [Pin]) -> Plan {
  claim if pins.are_usable(brief, chosen) { succeeds }
  claim if succeeds {
    is_complete(brief, chosen, result) and result.is_in_scope(brief, chosen, none)
  }

  claim if succeeds {
    every pin in chosen { pin.is_held(brief.grid, result.cells) }
  }

  size = brief.grid.size()
  (blank, everywhere) = (List<Source>.filled(size, none), List.filled(size, true))
  Plan(planner.arrange(brief, blank, everywhere, pins.by_cell(brief.grid, chosen)), brief.bounds)
}

// The next revision, with its withdrawn scenes repaired. `original` is as for `repair.mend`.
pub fn Edition.mended(self, brief: Brief, original: Plan) -> Edition {
  proved require brief.customer == @customer
    and brief.settings == @settings
    and brief.bounds.scope == @scope.value
  claim if @can_keep_pins(brief) { succeeds }
  claim if succeeds {
    result.is_mended_from(self, brief, original)
      and result.dropped_pins == @dropped_pins + @pins.filter(pin => pin.is_lost(brief))
      and result.revision == @revision + 1
      and result.released_at == @released_at
      and result.repairs == @repairs
  }

  // If it kept to its scope, it still does.
  spec inherited = if @repairs is none { none } else { some(original) }
  claim if succeeds and @plan.is_in_scope(brief, @pins, inherited) {
    result.plan.is_in_scope(brief, result.pins, inherited)
  }

  kept = @pins.filter(pin => brief.scenes[pin.scene].withdrawal is none)
  dropped = @pins.filter(pin => brief.scenes[pin.scene].withdrawal is not none)
  Edition {
    ..self,
    pins: kept,
    dropped_pins: @dropped_pins + dropped,
    plan: repair.mend(brief, original, @plan, kept),
    revision: @revision + 1,
  }
}

// The first draft of a released edition's repair.
pub fn Edition.first_repair(self, id: Str, brief: Brief) -> Edition {
  proved require brief.customer == @customer
    and brief.settings == @settings
    and brief.bounds.scope == @scope.value
  claim if @can_keep_pins(brief) { succeeds }
  claim if succeeds {
    result.is_mended_from(self, brief, @plan)
      and result.dropped_pins == @pins.filter(pin => pin.is_lost(brief))
      and result.revision == 1
      and result.released_at is none
      and result.repairs == id
  }

  claim if succeeds and @plan.is_in_scope(brief, [], @plan) {
    result.plan.is_in_scope(brief, result.pins, @plan)
  }

  unreleased = Edition { ..self, dropped_pins: [], released_at: none, repairs: id }
  Edition { ..unreleased.mended(brief, @plan), revision: 1 }
}

// The next revision, with the brief's settings and scope, and these pins. A repair starts again
// from the `original` plan, and stays within its margins.
pub fn Edition.redrafted(self, brief: Brief, original: Plan?, chosen: [Pin]) -> Edition {
  proved require brief.customer == @customer
  claim if succeeds {
    result.is_planned_from(brief, original)
      and result == Edition {
        ..self,
        settings: brief.settings,
        scope: result.scope,
        pins: chosen,
        dropped_pins: [],
        plan: result.plan,
        revision: result.revision,
      }
      and result.scope.value == brief.bounds.scope
      and result.revision == @revision + 1
  }

  // It keeps to its scope, so long as any original kept to that region and those bars.
  claim if succeeds {
    result.plan.is_in_scope(brief, chosen, original)
      or (original is some(released) and not released.is_in_scope(brief, [], original))
  }

  plan = match original {
    some(released) => repair.mend(brief, released, released, chosen)
    none => fresh_plan(brief, chosen)
  }

  Edition {
    ..self,
    settings: brief.settings,
    scope: Frozen.of(brief.bounds.scope),
    pins: chosen,
    dropped_pins: [],
    plan,
    revision: @revision + 1,
  }
}

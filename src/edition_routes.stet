// The routes with which editors draft and release editions.
import error
import format
import json { Json }
import server/http { Created, Reply, Request, Response }
import server/verbs { Verbs }
import ./access { Analyst, Editor }
import ./analyst_gaps { AnalystReasons }
import ./brief { Settings }
import ./edition { Edition, fresh_plan }
import ./ids
import ./paging { Page, Wanted }
import ./pins { BadPin, NamedPin, Pin }
import ./scope { Scope }
import ./state { database, State }
import ./views { Changes, PlanView, Summary }

pub fn add_routes(edit router: http.Router<Text>) {
  // Planning the largest mosaic takes several seconds.
  router.with(http.Options { max_body: 1 << 20, time_limit: 2m }, group => {
    group.write("POST /mosaics/:id/editions", draft)
    group.write("PUT /editions/:id", redraft)
  })

  router.read("GET /editions/:id", show)
  router.read("GET /editions/:id/gaps", show_gaps)
  router.read("GET /mosaics/:id/editions", list)
  router.write("DELETE /editions/:id", discard)
  router.write("POST /editions/:id/release", release)
}

// Whether `pins` are just the ones that the editor named.
spec fn are_named(state: State, mosaic: Str, pins: [Pin], named: [NamedPin]) -> Bool {
  pins.size == named.size and every at, pin in pins {
    pin.area == named[at].area
      and state.scenes.row((mosaic, Int(pin.scene)))?.name == named[at].scene
  }
}

fn numbered(state: State, mosaic: Str, named: [NamedPin]) -> List<Pin> {
  claim if succeeds { are_named(state, mosaic, result, named) }

  named.map(pin => {
    (number, _) = state.find_scene(mosaic, pin.scene)
      else fail error.bad_request("A pin names a scene that this mosaic doesn't have.")
    Pin { area: pin.area, scene: u16(number) }
  })
}

fn named(state: State, mosaic: Str, pins: [Pin]) -> List<NamedPin> {
  pins.map(pin => NamedPin { scene: state.scene(mosaic, pin.scene).name, area: pin.area })
}

fn check_scope(state: State, mosaic: Str, scope: Scope) {
  claim succeeds
    == (state.mosaics.row(mosaic) is some(stored)
      and (if scope.region is some(region) {
        region.size > 0 and every area in region {
          area.x + area.width <= stored.grid.width and area.y + area.height <= stored.grid.height
        }
      })
      and (if scope.from is some(from) and scope.to is some(to) { from <= to })
      and (if scope.barred is some(names) {
        every name in names { state.find_scene(mosaic, name) is not none }
      }))

  grid = state.mosaic(mosaic).grid
  if scope.region is some(region) {
    error.check(not region.is_empty(), "A region has to have at least one cell.")
    error.check(region.all(area => grid.contains(area)), "The region goes outside the grid.")
  }

  if scope.from is some(from) and scope.to is some(to) {
    error.check(from <= to, "The scope's first date is after its last.")
  }

  if scope.barred is some(names) {
    are_known = names.all(name => state.find_scene(mosaic, name) is not none)
    error.check(are_known, "The scope bars a scene that this mosaic doesn't have.")
  }
}

fn refusal(bad: BadPin) -> error.Error {
  BadPin { fault, x, y } = bad
  match fault {
    :outside_grid => error.bad_request("The pin at ({x}, {y}) goes outside the grid.")
    :overlapping => error.bad_request("Two pins overlap at ({x}, {y}).")
    :unusable => error.conflict(
      "The scene that's pinned at ({x}, {y}) isn't clear there, or isn't permitted.",
      code: "unusable_pin",
    )
    :outside_repair => error.conflict(
      "The pin at ({x}, {y}) would change a cell outside the repair.",
      code: "outside_repair",
    )
    :outside_scope => error.conflict(
      "The pin at ({x}, {y}) is outside the region, or its scene is barred.",
      code: "outside_scope",
    )
  }
}

data NewDraft is Json {
  customer: Text,
  settings: Settings = Settings {},
  scope: Scope? = none,
  pins: List<NamedPin> = [],
}

fn NewDraft.planned(self, state: State, mosaic: Str, now: Moment) -> Edition {
  claim if succeeds {
    result == Edition {
      mosaic,
      customer: @customer,
      settings: @settings,
      scope: result.scope,
      pins: result.pins,
      plan: result.plan,
    }
      and result.scope.value == (@scope else Scope {})
      and are_named(state, mosaic, result.pins, @pins)
      and state.brief_for(result, now) returns brief
      and result.is_planned_from(brief, none)
  }

  scope = @scope else Scope {}
  check_scope(state, mosaic, scope)
  brief = state.brief(mosaic, @customer, @settings, scope, now)
  pins = numbered(state, mosaic, @pins)
  plan = fresh_plan(brief, pins) catch bad { fail refusal(bad) }
  Edition { mosaic, customer: @customer, settings: @settings, scope: Frozen.of(scope), pins, plan }
}

// Planning is too slow to hold up other writers, so it's done first, and saving checks that the
// plan is still good. A refusal waits for the write too, so that a repeat gets its first response.
fn draft(editor: Editor, request: Request, id: Str, new: NewDraft) -> Response {
  now = Clock.now()
  drafted = database.read(request, state => new.planned(state, id, now)) catch e {
    return database.write(request, editor.caller, (_, _) => fail e)
  }

  database.write(request, editor.caller, (state, tx) => {
    error.check(tx.members.get(new.customer) is not none, "There's no such customer.")
    edition_id = ids.new(now)
    state.add_draft(edition_id, drafted, tx.now)
    Created(views.summary(state, edition_id, drafted)).respond()
  })
}

// `settings` and `pins` replace the draft's, so neither may be left out. A single setting may, and
// then goes back to its default. A `scope` replaces the draft's too, but without one that's kept.
data Redraft is Json {
  revision: Int,
  settings: Settings,
  scope: Scope? = none,
  pins: List<NamedPin>,
}

fn Redraft.planned(self, state: State, id: Str, now: Moment) -> Edition {
  claim if succeeds {
    state.editions.row(id) is some(before)
      and result.mosaic == before.mosaic
      and result.customer == before.customer
      and result.repairs == before.repairs
      and result.settings == @settings
      and result.scope.value == (@scope else before.scope.value)
      and result.revision == @revision + 1
      and are_named(state, before.mosaic, result.pins, @pins)
      and state.brief_for(result, now) returns brief
      and result.is_planned_from(brief, state.stored_original(before))
      and (before.repairs is none or result.scope.is_like(before.scope, brief.grid))
  }

  current = state.draft_at(id, @revision)
  scope = @scope else current.scope.value
  check_scope(state, current.mosaic, scope)
  brief = state.brief(current.mosaic, current.customer, @settings, scope, now)
  if current.repairs is not none and not brief.bounds.matches(current.scope) {
    fail error.conflict(
      "A repair keeps the scope of the edition that it repairs.",
      code: "scope_fixed",
    )
  }

  pins = numbered(state, current.mosaic, @pins)
  current.redrafted(brief, state.original_plan(current), pins) catch bad { fail refusal(bad) }
}

fn redraft(editor: Editor, request: Request, id: Str, new: Redraft) -> Response {
  now = Clock.now()
  revised = database.read(request, state => new.planned(state, id, now)) catch e {
    return database.write(request, editor.caller, (_, _) => fail e)
  }

  database.write(request, editor.caller, (state, tx) => {
    state.revise_draft(id, revised, tx.now)
    http.json_of(200, views.summary(state, id, revised))
  })
}

fn discard(editor: Editor, request: Request, id: Str) -> Response {
  database.write(request, editor.caller, (state, _) => {
    state.discard_draft(id)
    http.empty(204)
  })
}

data Approval is Json { revision: Int }

fn release(editor: Editor, request: Request, id: Str, approval: Approval) -> Response {
  database.write(request, editor.caller, (state, tx) => {
    state.release(id, approval.revision, tx.now)
    http.json_of(200, views.summary(state, id, state.edition(id)))
  })
}

fn list(_: Analyst, request: Request, id: Str, wanted: Wanted) -> Page<Summary> {
  database.read(request, state => {
    _ = state.mosaic(id)
    rows = state.editions.all_with_key(it => it.mosaic, id)
    page =
      rows.page(wanted.from, wanted.limit, (key, edition) => views.summary(state, key, edition))
    Page { items: page.items, next: page.next }
  })
}

data Details is Json {
  edition: format.Flat<Summary>,
  settings: Settings,
  scope: Scope,
  pins: List<NamedPin>,
  dropped_pins: List<NamedPin>,
  plan: PlanView,
  changes: Changes?,
}

fn show(_: Analyst, request: Request, id: Str) -> Details {
  database.read(request, state => {
    edition = state.edition(id)
    Details {
      edition: format.Flat(views.summary(state, id, edition)),
      settings: edition.settings,
      scope: edition.scope.value,
      pins: named(state, edition.mosaic, edition.pins),
      dropped_pins: named(state, edition.mosaic, edition.dropped_pins),
      plan: views.plan(state, edition),
      changes: views.changes(state, edition),
    }
  })
}

fn show_gaps(_: Analyst, request: Request, id: Str) -> AnalystReasons {
  now = Clock.now()
  database.read(request, state => {
    edition = state.edition(id)
    analyst_gaps.explain(state.brief_for(edition, now), edition.plan, state.original_plan(edition))
  })
}

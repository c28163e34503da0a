// These tests break each rule in `State.rules` on purpose. The routes never do, so nothing else
// would notice if a rule were weakened or removed.
import ./drawing { days_ago, drawn, plan_of, region_of, withdrawn }
import ./grid { Area, Coordinate, Side }
import ./pins { Pin }
import ./scene { Exclusivity }
import ./stored { edition_of, state_with }

const job = 0  // the role that a background job's change has

// The first rule that a change breaks, if any.
fn broken_by(before: State, make_edit: fn(edit State), role: Int = Role.editor.level) -> Text? {
  var after = copy before, tx = saved_state.fake_tx("eve", Moment.epoch(), role)
  make_edit(edit after)
  saved_state.run_rules(before, after, edit tx)
  tx.broken_rule.map(rule => "{rule.text()}")
}

fn allows(before: State, make_edit: fn(edit State), role: Int = Role.editor.level) -> Bool {
  broken_by(before, make_edit, role) is none
}

test "a mosaic keeps its grid" {
  before = state_with(6, 1, [])
  expect allows(before, state => {
    _ = state.mosaics.update("m", it => { it.name = "Band" })
  })

  expect not allows(before, state => {
    _ = state.mosaics.update("m", it => { it.grid.width = 7 })
  })

  expect not allows(before, state => state.mosaics.remove("m"))
}

test "a scene only changes by being withdrawn" {
  var before = state_with(6, 1, [drawn("a", 1, "###~~~")])
  expect allows(before, state => state.scenes.put(("m", 1), drawn("b", 1, "######")))
  expect not allows(before, state => state.scenes.put(("m", 0), drawn("a", 1, "######")))
  expect not allows(before, state => state.scenes.remove(("m", 0)))

  scene = before.scene("m", 0)
  expect allows(before, state => state.scenes.put(("m", 0), withdrawn(scene, 1)))
  before.scenes.put(("m", 0), withdrawn(scene, 1))
  expect not allows(before, state => state.scenes.put(("m", 0), withdrawn(scene, 2)))
  expect not allows(before, state => state.scenes.put(("m", 0), scene))
}

test "a mosaic's scenes are numbered from 0" {
  before = with_scenes()
  expect allows(before, state => state.scenes.put(("m", 3), drawn("d", 1, "######")))
  expect broken_by(before, state => state.scenes.put(("m", each(-1, 4)), drawn("d", 1, "######")))
    == "a mosaic's scenes are numbered from 0"
}

// Scene c is Bo's for an hour.
fn with_scenes() -> State {
  exclusive = Exclusivity { customer: "bo", until: Moment.epoch() + 1h }
  state_with(6, 1, [
    drawn("a", 1, "####~."),
    drawn("b", 1, "######"),
    Scene { ..drawn("c", 1, "######"), exclusive },
  ])
}

test "every cell names a clear, permitted scene or is a gap" {
  before = with_scenes()
  expect allows(before, state => state.editions.put("e", edition_of("aaaab.")))
  expect allows(before, state => state.editions.put("e", edition_of("aaaacc", "bo")))
  wrong = each("aaaaa.", "aaaaba", "aaaacc", "aaaabd", "aaaab")
  expect not allows(before, state => state.editions.put("e", edition_of(wrong)))
}

test "a released edition never changes" {
  var before = with_scenes()
  before.editions.put("e", edition_of("aaaabb"))
  expect allows(before, state => state.editions.put("e", revised(edition_of("aaaabb"), "bbbbbb")))
  before.release("e", 1, Moment.epoch())
  reopened = revised(edition_of("aaaabb"), "bbbbbb")
  expect broken_by(before, state => state.editions.put("e", reopened))
    == "a released edition never changes"
  expect not allows(before, state => state.editions.put("e", edition_of("aaaabb")))
  expect not allows(before, state => state.editions.remove("e"))
}

test "a plan can't be saved or released once one of its scenes is withdrawn" {
  var before = with_scenes()
  draft = edition_of("aaaabb")
  before.editions.put("e", draft)
  before.scenes.put(("m", 1), withdrawn(before.scene("m", 1), 0))
  expect not allows(before, state => state.editions.put("f", draft))
  expect before.add_draft("f", draft, Moment.epoch()) fails error.Error { status: 409, .. }
  expect before.release("e", 1, Moment.epoch()) fails error.Error { status: 409, .. }
}

test "a repair changes only the affected cells and their margins" {
  var before = with_scenes()
  before.editions.put("e", Edition { ..edition_of("aa...."), released_at: Moment.epoch() })
  before.scenes.put(("m", 0), withdrawn(before.scene("m", 0), 1))
  local = Edition { ..edition_of("bbb..."), repairs: "e" }
  expect allows(before, state => state.editions.put("r", local))
  wrong = each(
    Edition { ..local, plan: plan_of("bbbb..") },
    Edition { ..local, customer: "bo" },
    Edition { ..local, repairs: "missing" },
  )

  expect not allows(before, state => state.editions.put("r", wrong))
}

fn revised(draft: Edition, picture: Str) -> Edition {
  Edition { ..draft, plan: plan_of(picture), revision: draft.revision + 1 }
}

fn State.withdraw_a(edit self) { @scenes.put(("m", 0), withdrawn(@scene("m", 0), 1)) }

test "a draft that's repaired in place changes only within the margins" {
  rule = "a draft that's repaired in place changes only within the margins"
  var before = with_scenes()
  draft = edition_of("aa....")
  before.editions.put("e", draft)
  (local, wide) = (revised(draft, "bbb..."), revised(draft, "bbbb.."))
  expect broken_by(before, state => {
    state.withdraw_a()
    state.editions.put("e", wide)
  }) == rule

  before.withdraw_a()
  expect allows(before, state => state.editions.put("e", local), job)
  expect allows(before, state => state.editions.put("e", wide))
  role = each(job, Role.analyst.level)
  expect broken_by(before, state => state.editions.put("e", wide), role) == rule
}

fn pin_at(x: Coordinate, scene: u16, width: Side = 1) -> Pin {
  Pin { area: Area { x, y: 0, width }, scene }
}

test "an edition's plan holds its pins" {
  before = with_scenes()
  held = Edition { ..edition_of("aaab.b"), pins: [pin_at(1, 0, 2), pin_at(3, 1)] }
  expect allows(before, state => state.editions.put("e", held))
  wrong = Edition {
    ..held,
    pins: [pin_at(0, 0), each(pin_at(2, 0, 2), pin_at(4, 1), pin_at(5, 1, 2))],
  }

  expect broken_by(before, state => state.editions.put("e", wrong))
    == "an edition's plan holds its pins"
}

test "a repair drops only a withdrawn scene's pins, and lists them" {
  is_released = each(false, true)
  var before = with_scenes()
  (on_a, on_b) = (pin_at(0, 0), pin_at(2, 1))
  before.editions.put("e", Edition { ..edition_of("aabbbb"), pins: [on_a, on_b] })
  if is_released { before.release("e", 1, Moment.epoch()) }
  before.withdraw_a()

  var right = Edition { ..edition_of("bbbbbb"), pins: [on_b], dropped_pins: [on_a] }
  if is_released { right.repairs = "e" } else { right.revision = 2 }
  id = if is_released { "r" } else { "e" }
  expect allows(before, state => state.editions.put(id, right), job)
  wrong = each(
    Edition { ..right, dropped_pins: [] },
    Edition { ..right, pins: [] },
    Edition { ..right, pins: [], dropped_pins: [on_a, on_b] },
  )

  expect broken_by(before, state => state.editions.put(id, wrong), job)
    == "a repair drops only a withdrawn scene's pins, and lists them"
}

fn Edition.within(self, scope: Scope) -> Edition { Edition { ..self, scope: Frozen.of(scope) } }

// Scene d is a week older than the others.
fn with_old_scene() -> State {
  var state = with_scenes()
  state.add_scene("m", drawn("d", 8, "######"))
  state
}

test "an edition's plan keeps to its scope" {
  before = with_old_scene()
  scope = Scope { region: region_of("#####."), from: days_ago(1), barred: ["a"] }
  pinned = Edition { ..edition_of("bbdd.."), pins: [pin_at(2, 3, 2)] }.within(scope)
  expect allows(before, state => state.editions.put("e", pinned))
  wrong = each(
    revised(pinned, "bbdd.b"),
    revised(pinned, "abdd.."),
    revised(pinned, "bbddd."),
    Edition { ..revised(pinned, "bbdd.d"), pins: pinned.pins + [pin_at(5, 3)] },
    Edition { ..revised(pinned, "abdd.."), pins: pinned.pins + [pin_at(0, 0)] },
    pinned.within(Scope { to: days_ago(2) }),
  )

  expect broken_by(before, state => state.editions.put("e", wrong))
    == "an edition's plan keeps to its scope"
}

test "a repair has an unpinned scene from outside the dates only where its original does" {
  var before = with_old_scene()
  draft = edition_of("aab.dd").within(Scope { from: days_ago(1) })
  before.editions.put("e", Edition {
    ..draft,
    pins: [pin_at(4, 3, 2)],
    released_at: Moment.epoch(),
  })

  before.withdraw_a()
  unpinned = Edition { ..draft, repairs: "e" }
  expect allows(before, state => state.editions.put("r", revised(unpinned, "bbb.dd")))
  expect broken_by(before, state => state.editions.put("r", revised(unpinned, "dbb.dd")))
    == "an edition's plan keeps to its scope"
}

test "a repair keeps its edition's scope" {
  rule = "a repair keeps its edition's scope"
  var before = with_scenes()
  draft = edition_of("aa....")
  before.editions.put("e", Edition { ..draft, released_at: Moment.epoch() })
  before.editions.put("draft", draft)
  before.withdraw_a()
  mended = revised(draft, "bbb...")
  repair = Edition { ..mended, repairs: "e" }
  same = Scope { region: region_of("######"), barred: [] }
  expect allows(before, state => state.editions.put("r", repair.within(same)))

  other = each(
    Scope { region: region_of("#####.") },
    Scope { from: days_ago(1) },
    Scope { to: days_ago(1) },
    Scope { barred: ["c"] },
  )

  expect broken_by(before, state => state.editions.put("r", repair.within(other))) == rule
  expect broken_by(before, state => state.editions.put("draft", mended.within(other)), job) == rule
  expect allows(before, state => state.editions.put("draft", mended.within(other)))
}

test "an edition keeps its mosaic, its customer and its original" {
  var before = with_scenes()
  before.mosaics.insert("n", before.mosaic("m"))
  blank = edition_of("......")
  before.editions.put("e", Edition { ..blank, released_at: Moment.epoch() })
  before.editions.put("draft", blank)
  before.editions.put("repair", Edition { ..blank, repairs: "e" })
  next = revised(blank, "......")
  expect allows(before, state => state.editions.put("draft", next))
  (id, wrong) = each(
    ("draft", Edition { ..next, mosaic: "n" }),
    ("draft", Edition { ..next, customer: "bo" }),
    ("repair", copy next),
  )

  expect broken_by(before, state => state.editions.put(id, wrong))
    == "an edition keeps its mosaic, its customer and its original"
}

test "a draft changes only by a new revision, or by being released as it is" {
  var before = with_scenes()
  draft = edition_of("aaaabb")
  before.editions.put("e", draft)
  expect allows(before, state => state.release("e", 1, Moment.epoch()) catch _ { panic("refused") })
  (id, wrong) = each(
    ("e", edition_of("bbbbbb")),
    ("e", Edition { ..revised(draft, "bbbbbb"), released_at: Moment.epoch() }),
    ("f", Edition { ..draft, released_at: Moment.epoch() }),
  )

  expect broken_by(before, state => state.editions.put(id, wrong))
    == "a draft changes only by a new revision, or by being released as it is"
}

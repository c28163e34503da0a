// The stored data, and the rules that it follows. Rows are kept in memory, and each change is
// synced to a log on disk before its response is sent.
import error
import server/saved_state { Tx }
import server/store
import ./access { Role }
import ./brief { Brief, Settings }
import ./edition { Edition }
import ./grid { Grid }
import ./pins
import ./plan { Plan }
import ./repair
import ./scene { Scene }
import ./scope { Bounds, Scope }

pub type MosaicName = Text where 1 <= it.size <= 200

pub data Mosaic { name: MosaicName, grid: Grid }

// A draft has to weigh all of a mosaic's scenes, so these quotas bound its time.
const max_scenes = 5_000
const max_covered_cells = 20_000_000

const max_editions = 2_000  // for each mosaic, not counting its releases' repairs

pub data SceneIndexes { name: store.Index<(Text, Text)> }

pub SceneIndexes is store.Indexes<(Text, Int), Scene> {
  fn add_keys(edit self, key: (Text, Int), scene: Scene) { @name.add_unique((key.0, scene.name)) }
}

pub data EditionIndexes {
  mosaic: store.Index<Text>,
  quota: store.Index<Text>,  // the mosaic whose quota the edition counts toward
  released_to: store.Index<Text>,
  repairs: store.Index<Text>,
}

pub EditionIndexes is store.Indexes<Text, Edition> {
  fn add_keys(edit self, _id: Text, edition: Edition) {
    @mosaic.add(edition.mosaic)
    if edition.repairs is none { @quota.add(edition.mosaic) }
    if edition.is_released() { @released_to.add(edition.customer) }
    if edition.repairs is some(original) { @repairs.add_unique(original) }
  }
}

// A withdrawal whose editions haven't all been given their jobs. They're taken in order of id.
pub data Backlog { withdrawn_at: Moment, done_through: Text = "" }

pub type State {
  pub mosaics: store.Table<Text, Mosaic> = store.Table(),

  // By mosaic and number. A mosaic's scenes are numbered from 0, in the order that they came.
  pub scenes: store.Table<(Text, Int), Scene, store.InMemory, SceneIndexes> = store.Table(),
  pub editions: store.Table<Text, Edition, store.InMemory, EditionIndexes> = store.Table(),

  // By the withdrawn scene's mosaic and number.
  pub backlogs: store.Table<(Text, Int), Backlog> = store.Table(),
}

pub State is store.Tables

pub const database = saved_state.Database<State>.new()

pub fn State.mosaic(self, id: Str) -> Mosaic { error.found(@mosaics.get(id)) }

// A scene's number is its position in this list.
pub fn State.scenes_of(self, mosaic: Str) -> List<Scene> {
  claim every number: Int { result.get(number) == @scenes.row((mosaic, number)) }

  rows = @scenes.all().under(mosaic).to_list()
  for at, row in rows {
    if row.0.1 != at {
      panic("a mosaic's scenes are numbered from 0, with none missing")
    }
  }

  rows.map(row => row.1)
}

pub fn State.scene(self, mosaic: Str, number: Int) -> Scene {
  @scenes.get((mosaic, number)) else panic("a scene is never removed")
}

pub fn State.find_scene(self, mosaic: Str, name: Str) -> (Int, Scene)? {
  ((_, number), scene) = try @scenes.find(it => it.name, (mosaic, name))
  (number, scene)
}

pub fn State.add_scene(edit self, mosaic: Str, scene: Scene) {
  // It's stored just as it was registered, under a new number.
  claim if succeeds {
    number = (old self).scenes_of(mosaic).size
    (old @scenes).row((mosaic, number)) is none and @scenes.row((mosaic, number)) == scene
  }

  if @find_scene(mosaic, scene.name) is not none {
    fail error.conflict("This mosaic already has a scene with that name.", code: "name_taken")
  }

  earlier = @scenes_of(mosaic)
  covered_cells = earlier.sum(other => other.covered_cells()) + scene.covered_cells()
  if earlier.size >= max_scenes or covered_cells > max_covered_cells {
    fail error.conflict("This mosaic has no room for that scene.", code: "over_quota")
  }

  @scenes.insert((mosaic, earlier.size), scene)
}

pub fn State.brief(
  self,
  mosaic: Str,
  customer: Str,
  settings: Settings,
  scope: Scope,
  now: Moment,
) -> Brief {
  claim succeeds == (@mosaics.row(mosaic) is not none)
  claim if succeeds {
    result.customer == customer
      and result.settings == settings
      and result.bounds.scope == scope
      and result.now == now
      and @mosaics.row(mosaic)?.grid == result.grid
      and every number: Int { result.scenes.get(number) == @scenes.row((mosaic, number)) }
  }

  grid = @mosaic(mosaic).grid
  bounds = Bounds(grid, scope)
  Brief { grid, scenes: @scenes_of(mosaic), customer, now, settings, bounds }
}

// The brief with an edition's own customer, settings and scope.
pub fn State.brief_for(self, edition: Edition, now: Moment) -> Brief {
  claim succeeds == (@mosaics.row(edition.mosaic) is not none)
  claim if succeeds {
    result.customer == edition.customer
      and result.settings == edition.settings
      and result.bounds.scope == edition.scope.value
      and result.now == now
      and @mosaics.row(edition.mosaic)?.grid == result.grid
      and every number: Int {
        result.scenes.get(number) == @scenes.row((edition.mosaic, number))
      }
  }

  @brief(edition.mosaic, edition.customer, edition.settings, edition.scope, now)
}

pub fn State.edition(self, id: Str) -> Edition { error.found(@editions.get(id)) }

// The withdrawn scenes that an edition's plan names.
pub fn State.withdrawn_scenes(self, edition: Edition) -> List<Scene> {
  edition.plan.scenes
    .map(number => @scene(edition.mosaic, number))
    .filter(scene => scene.withdrawal is not none)
}

// The repair of a released edition, with its id.
pub fn State.repair_of(self, id: Str) -> (Text, Edition)? { @editions.find(it => it.repairs, id) }

// This reads no edition, so a withdrawal can pass over any number that have been repaired.
pub fn State.has_repair(self, id: Str) -> Bool { @editions.count_by(it => it.repairs, id) > 0 }

pub spec fn State.stored_original(self, edition: Edition) -> Plan? {
  @editions.row(try edition.repairs)?.plan
}

// The plan that an edition is a repair of, if it's a repair.
pub fn State.original_plan(self, edition: Edition) -> Plan? {
  original = @editions.get(try edition.repairs) else panic("a released edition is never removed")
  if not original.is_released() or original.customer != edition.customer {
    panic("a repair is of its own customer's release")
  }

  original.plan
}

pub fn State.add_draft(edit self, id: Str, draft: Edition, now: Moment) {
  if draft.repairs is none and @editions.count_by(it => it.quota, draft.mosaic) >= max_editions {
    fail error.conflict("This mosaic has no room for another edition.", code: "over_quota")
  }

  @check_scenes(draft, now)
  @editions.insert(id, draft)
}

fn State.draft(self, id: Str) -> Edition {
  draft = @edition(id)
  if draft.is_released() {
    fail error.conflict("The edition has been released.", code: "released")
  }

  draft
}

// Returns a draft, if it's still the revision that someone last saw.
pub fn State.draft_at(self, id: Str, revision: Int) -> Edition {
  draft = @draft(id)
  if draft.revision != revision {
    fail error.conflict("The draft is at revision {draft.revision}.", code: "wrong_revision")
  }

  draft
}

// Saves a draft's next revision, unless it has had another since this one was planned.
pub fn State.revise_draft(edit self, id: Str, revised: Edition, now: Moment) {
  _ = @draft_at(id, revised.revision - 1)
  @check_scenes(revised, now)
  @editions.put(id, revised)
}

pub fn State.discard_draft(edit self, id: Str) {
  if @draft(id).repairs is not none {
    fail error.conflict("A repair can be redrafted, but not discarded.", code: "is_repair")
  }

  @editions.remove(id)
}

pub fn State.release(edit self, id: Str, revision: Int, now: Moment) {
  // What's released is the revision that the editor named, just as it was.
  claim if succeeds {
    (old @editions).row(id) is some(approved)
      and approved.revision == revision
      and @editions.row(id) == Edition { ..approved, released_at: now }
  }

  draft = @draft_at(id, revision)
  @check_scenes(draft, now)
  @editions.put(id, Edition { ..draft, released_at: now })
}

// Fails if a scene that was available when the edition was planned no longer is.
fn State.check_scenes(self, edition: Edition, now: Moment) {
  for number in edition.plan.scenes {
    if not @scene(edition.mosaic, number).is_available(edition.customer, now) {
      fail error.conflict("The plan has a scene that isn't available now.", code: "stale_plan")
    }
  }
}

fn State.has_valid_plan(self, edition: Edition, now: Moment) -> Bool {
  brief = @brief_for(edition, now) catch _ { return false }
  edition.plan.is_valid(brief)
}

fn State.is_local_repair(self, edition: Edition, now: Moment) -> Bool {
  id = edition.repairs else return true
  original = @editions.get(id) else return false
  original.is_released()
    and edition.mosaic == original.mosaic
    and edition.customer == original.customer
    and @keeps_plan(original, edition, now)
}

fn State.holds_pins(self, edition: Edition) -> Bool {
  @mosaics.get(edition.mosaic) is some(mosaic)
    and pins.are_held(mosaic.grid, edition.pins, edition.plan.cells)
}

fn State.keeps_to_scope(self, edition: Edition, now: Moment) -> Bool {
  brief = @brief_for(edition, now) catch _ { return false }
  original = if edition.repairs is some(id) { @editions.get(id)?.plan } else { none }
  edition.plan.keeps_to_scope(brief, edition.pins, original)
}

fn State.has_same_scope(self, earlier: Edition, later: Edition) -> Bool {
  @mosaics.get(later.mosaic) is some(mosaic)
    and Bounds(mosaic.grid, later.scope).matches(earlier.scope)
}

// Whether `repaired` has the plan of `earlier` outside the margins.
fn State.keeps_plan(self, earlier: Edition, repaired: Edition, now: Moment) -> Bool {
  brief = @brief_for(earlier, now) catch _ { return false }
  repair.stays_local(brief, earlier.plan, repaired.plan)
}

// Whether `repaired` has each pin of `earlier`, or lists it as dropped with its withdrawn scene.
fn State.keeps_pins(self, earlier: Edition, repaired: Edition) -> Bool {
  (kept, dropped) = (Set.of(repaired.pins), Set.of(repaired.dropped_pins))
  earlier.pins.all(pin => {
    kept.has(pin) or (dropped.has(pin) and @scene(earlier.mosaic, pin.scene).withdrawal is not none)
  })
}

pub State is saved_state.Stored {
  keeps_members = true
  keeps_jobs = true

  // This runs after every change, whichever route or job made it. If a rule is broken, nothing is
  // saved.
  fn rules(before: State, after: State, edit tx: Tx) {
    // A new table won't compile until it's listed here.
    State { mosaics, scenes, editions, backlogs: _ } = after

    // Cells are stored by number, so they would move if their grid did.
    grids_are_fixed = mosaics.all_changes(before.mosaics, (_, was, now) => {
      was is none or was?.grid == now?.grid
    })

    tx.guard_rule("a mosaic keeps its grid", grids_are_fixed)

    // Plans rely on what their scenes were when they were drafted.
    scenes_are_fixed = scenes.all_changes(before.scenes, (_, was, now) => {
      scene = was else return true
      scene.withdrawal is none and now == Scene { ..scene, withdrawal: now?.withdrawal }
    })

    kept_scenes = tx.keeps_rule("a scene only changes by being withdrawn", scenes_are_fixed)
    proved require kept_scenes

    // A plan names a scene by its number, and a brief has it at that position.
    scenes_are_numbered = scenes.all_changes(before.scenes, ((mosaic, number), _, _) => {
      number == 0 or (number > 0 and scenes.has((mosaic, number - 1)))
    })

    tx.guard_rule("a mosaic's scenes are numbered from 0", scenes_are_numbered)

    plans_are_valid = editions.all_changes(before.editions, (_, _, now) => {
      now is none or (now is some(edition) and after.has_valid_plan(edition, tx.now))
    })

    tx.guard_rule("every cell names a clear, permitted scene or is a gap", plans_are_valid)

    repairs_are_local = editions.all_changes(before.editions, (_, _, now) => {
      now is none or (now is some(edition) and after.is_local_repair(edition, tx.now))
    })

    tx.guard_rule("a repair changes only the affected cells and their margins", repairs_are_local)

    // Only an editor may plan a draft again. Any other change to one is a repair, and so is one
    // that comes with a withdrawal.
    may_redraft =
      tx.role >= Role.editor.level and scenes.all_changes(before.scenes, (_, _, _) => false)

    drafts_are_kept = may_redraft or editions.all_changes(before.editions, (_, was, now) => {
      after.keeps_plan(was else return true, now else return true, tx.now)
    })

    tx.guard_rule(
      "a draft that's repaired in place changes only within the margins",
      drafts_are_kept,
    )

    pins_are_held =
      editions.all_changes(before.editions, (_, _, now) => after.holds_pins(now else return true))
    tx.guard_rule("an edition's plan holds its pins", pins_are_held)

    pins_are_kept = may_redraft or editions.all_changes(before.editions, (_, was, now) => {
      edition = now else return true
      earlier = was else editions.get(edition.repairs else return true) else return false
      after.keeps_pins(earlier, edition)
    })

    tx.guard_rule("a repair drops only a withdrawn scene's pins, and lists them", pins_are_kept)

    plans_are_in_scope = editions.all_changes(before.editions, (_, _, now) => {
      after.keeps_to_scope(now else return true, tx.now)
    })

    tx.guard_rule("an edition's plan keeps to its scope", plans_are_in_scope)

    scopes_are_kept = editions.all_changes(before.editions, (_, was, now) => {
      edition = now else return true
      if edition.repairs is some(id) {
        after.has_same_scope(editions.get(id) else return false, edition)
      } else {
        may_redraft or after.has_same_scope(was else return true, edition)
      }
    })

    tx.guard_rule("a repair keeps its edition's scope", scopes_are_kept)

    owners_are_fixed = editions.all_changes(before.editions, (_, was, now) => {
      (earlier, later) = (was else return true, now else return true)
      later.mosaic == earlier.mosaic
        and later.customer == earlier.customer
        and later.repairs == earlier.repairs
    })

    tx.guard_rule("an edition keeps its mosaic, its customer and its original", owners_are_fixed)

    // An editor approves a revision by its number, so that has to stand for just one plan.
    revisions_are_fixed = editions.all_changes(before.editions, (_, was, now) => {
      edition = now else return true
      if edition.is_released() {
        was is some(draft) and edition == Edition { ..draft, released_at: edition.released_at }
      } else {
        was is none or (was is some(draft) and edition.revision > draft.revision)
      }
    })

    tx.guard_rule(
      "a draft changes only by a new revision, or by being released as it is",
      revisions_are_fixed,
    )

    releases_are_fixed = editions.all_old_rows(before.editions, it => it.released_at is none)
    kept_releases = tx.keeps_rule("a released edition never changes", releases_are_fixed)
    proved require kept_releases
  }
}

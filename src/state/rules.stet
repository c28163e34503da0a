// The rules that every save has to follow.
part of state

fn State.has_valid_plan(self, edition: Edition, now: Moment) -> Bool {
  brief = @brief_for(edition, now) catch _ { return false }
  edition.plan.is_valid(brief)
}

fn State.is_local_repair(self, edition: Edition, now: Moment) -> Bool {
  id = edition.repairs else return true
  original = @editions.get(id) else return false
  original.is_released()
    and edition.mosaic == original.mosaic
    and edition.customer == original.customer
    and @keeps_plan(original, edition, now)
}

fn State.holds_pins(self, edition: Edition) -> Bool {
  @mosaics.get(edition.mosaic) is some(mosaic)
    and pins.are_held(mosaic.grid, edition.pins, edition.plan.cells)
}

fn State.keeps_to_scope(self, edition: Edition, now: Moment) -> Bool {
  brief = @brief_for(edition, now) catch _ { return false }
  original = if edition.repairs is some(id) { @editions.get(id)?.plan } else { none }
  edition.plan.keeps_to_scope(brief, edition.pins, original)
}

fn State.has_same_scope(self, earlier: Edition, later: Edition) -> Bool {
  @mosaics.get(later.mosaic) is some(mosaic)
    and Bounds(mosaic.grid, later.scope).matches(earlier.scope)
}

// Whether `repaired` has the plan of `earlier` outside the margins.
fn State.keeps_plan(self, earlier: Edition, repaired: Edition, now: Moment) -> Bool {
  brief = @brief_for(earlier, now) catch _ { return false }
  repair.stays_local(brief, earlier.plan, repaired.plan)
}

// Whether `repaired` has each pin of `earlier`, or lists it as dropped with its withdrawn scene.
fn State.keeps_pins(self, earlier: Edition, repaired: Edition) -> Bool {
  (kept, dropped) = (Set.of(repaired.pins), Set.of(repaired.dropped_pins))
  earlier.pins.all(pin => {
    kept.has(pin) or (dropped.has(pin) and @scene(earlier.mosaic, pin.scene).withdrawal is not none)
  })
}

pub State is saved_state.Stored {
  keeps_members = true
  keeps_jobs = true

  // This runs after every change, whichever route or job made it. If a rule is broken, nothing is
  // saved.
  fn rules(before: State, after: State, edit tx: Tx) {
    // A new table won't compile until it's listed here.
    State { mosaics, scenes, editions, backlogs: _ } = after

    // Cells are stored by number, so they would move if their grid did.
    grids_are_fixed = mosaics.all_changes(before.mosaics, (_, was, now) => {
      was is none or was?.grid == now?.grid
    })

    tx.guard_rule("a mosaic keeps its grid", grids_are_fixed)

    // Plans rely on what their scenes were when they were drafted.
    scenes_are_fixed = scenes.all_changes(before.scenes, (_, was, now) => {
      scene = was else return true
      scene.withdrawal is none and now == Scene { ..scene, withdrawal: now?.withdrawal }
    })

    kept_scenes = tx.keeps_rule("a scene only changes by being withdrawn", scenes_are_fixed)
    proved require kept_scenes

    // A plan names a scene by its number, and a brief has it at that position.
    scenes_are_numbered = scenes.all_changes(before.scenes, ((mosaic, number), _, _) => {
      number == 0 or (number > 0 and scenes.has((mosaic, number - 1)))
    })

    tx.guard_rule("a mosaic's scenes are numbered from 0", scenes_are_numbered)

    plans_are_valid = editions.all_changes(before.editions, (_, _, now) => {
      now is none or (now is some(edition) and after.has_valid_plan(edition, tx.now))
    })

    tx.guard_rule("every cell names a clear, permitted scene or is a gap", plans_are_valid)

    repairs_are_local = editions.all_changes(before.editions, (_, _, now) => {
      now is none or (now is some(edition) and after.is_local_repair(edition, tx.now))
    })

    tx.guard_rule("a repair changes only the affected cells and their margins", repairs_are_local)

    // Only an editor may plan a draft again. Any other change to one is a repair, and so is one
    // that comes with a withdrawal.
    may_redraft =
      tx.role >= Role.editor.level and scenes.all_changes(before.scenes, (_, _, _) => false)

    drafts_are_kept = may_redraft or editions.all_changes(before.editions, (_, was, now) => {
      after.keeps_plan(was else return true, now else return true, tx.now)
    })

    tx.guard_rule(
      "a draft that's repaired in place changes only within the margins",
      drafts_are_kept,
    )

    pins_are_held =
      editions.all_changes(before.editions, (_, _, now) => after.holds_pins(now else return true))
    tx.guard_rule("an edition's plan holds its pins", pins_are_held)

    pins_are_kept = may_redraft or editions.all_changes(before.editions, (_, was, now) => {
      edition = now else return true
      earlier = was else editions.get(edition.repairs else return true) else return false
      after.keeps_pins(earlier, edition)
    })

    tx.guard_rule("a repair drops only a withdrawn scene's pins, and lists them", pins_are_kept)

    plans_are_in_scope = editions.all_changes(before.editions, (_, _, now) => {
      after.keeps_to_scope(now else return true, tx.now)
    })

    tx.guard_rule("an edition's plan keeps to its scope", plans_are_in_scope)

    scopes_are_kept = editions.all_changes(before.editions, (_, was, now) => {
      edition = now else return true
      if edition.repairs is some(id) {
        after.has_same_scope(editions.get(id) else return false, edition)
      } else {
        may_redraft or after.has_same_scope(was else return true, edition)
      }
    })

    tx.guard_rule("a repair keeps its edition's scope", scopes_are_kept)

    owners_are_fixed = editions.all_changes(before.editions, (_, was, now) => {
      (earlier, later) = (was else return true, now else return true)
      later.mosaic == earlier.mosaic
        and later.customer == earlier.customer
        and later.repairs == earlier.repairs
    })

    tx.guard_rule("an edition keeps its mosaic, its customer and its original", owners_are_fixed)

    // An editor approves a revision by its number, so that has to stand for just one plan.
    revisions_are_fixed = editions.all_changes(before.editions, (_, was, now) => {
      edition = now else return true
      if edition.is_released() {
        was is some(draft) and edition == Edition { ..draft, released_at: edition.released_at }
      } else {
        was is none or (was is some(draft) and edition.revision > draft.revision)
      }
    })

    tx.guard_rule(
      "a draft changes only by a new revision, or by being released as it is",
      revisions_are_fixed,
    )

    releases_are_fixed = editions.all_old_rows(before.editions, it => it.released_at is none)
    kept_releases = tx.keeps_rule("a released edition never changes", releases_are_fixed)
    proved require kept_releases
  }
}

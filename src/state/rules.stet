// The rules that every save has to follow. `rules` lists them, and the function for each comes
// after it, in the same order.
part of state

pub State is saved_state.Stored {
  keeps_members = true
  keeps_jobs = true

  // This runs after every change, whichever route or job made it. If a rule is broken, nothing is
  // saved. Each `proved require` also proves that no route or job breaks the rule above it.
  fn rules(before: State, after: State, edit tx: Tx) {
    // A new table won't compile until it's listed here.
    State { mosaics: _, scenes: _, editions: _, backlogs: _ } = after
    save = Save { before, after, now: tx.now }

    // Mosaics and scenes.
    tx.guard_rule("a mosaic keeps its grid", save.grids_are_fixed())
    tx.guard_rule("a mosaic's scenes are numbered from 0", save.scenes_are_numbered())
    kept_scenes = tx.keeps_rule("a scene only changes by being withdrawn", save.scenes_are_fixed())
    proved require kept_scenes

    // How an edition may change.
    kept_releases = tx.keeps_rule("a released edition never changes", save.releases_are_fixed())
    proved require kept_releases
    tx.guard_rule(
      "an edition keeps its mosaic, its customer and its original",
      save.owners_are_fixed(),
    )

    tx.guard_rule(
      "a draft changes only by a new revision, or by being released as it is",
      save.revisions_are_fixed(),
    )

    // What any plan may have in it.
    tx.guard_rule("every cell names a clear, permitted scene or is a gap", save.plans_are_valid())
    tx.guard_rule("an edition's plan holds its pins", save.plans_hold_their_pins())
    tx.guard_rule("an edition's plan keeps to its scope", save.plans_are_in_scope())

    // What a repair may change. Only an editor may plan a draft again. Any other change to one is a
    // repair, and so is one that comes with a withdrawal.
    may_redraft = tx.role >= Role.editor.level and save.scenes_are_unchanged()
    tx.guard_rule(
      "a repair changes only the affected cells and their margins",
      save.repairs_of_releases_are_local(),
    )

    tx.guard_rule(
      "a draft that's repaired in place changes only within the margins",
      may_redraft or save.repairs_in_place_are_local(),
    )

    tx.guard_rule(
      "a repair drops only a withdrawn scene's pins, and lists them",
      may_redraft or save.repairs_drop_only_withdrawn_pins(),
    )

    tx.guard_rule("a repair keeps its edition's scope", save.repairs_keep_their_scope(may_redraft))
  }
}

// A change that's about to be saved.
type Save { before: read State, after: read State, now: Moment }

// Whether `rule(was, edition)` is true of each edition that's being added or changed. `was` is none
// for a new one.
fn Save.every_edition(self, rule: fn(Edition?, Edition) -> Bool) -> Bool {
  @after.editions.all_changes(@before.editions, (_, was, now) => rule(was, now else return true))
}

// Cells are stored by number, so they would move if their grid did.
fn Save.grids_are_fixed(self) -> Bool {
  @after.mosaics.all_changes(
    @before.mosaics,
    (_, was, now) => was is none or was?.grid == now?.grid,
  )
}

// A plan names a scene by its number, and a brief has it at that position.
fn Save.scenes_are_numbered(self) -> Bool {
  @after.scenes.all_changes(@before.scenes, ((mosaic, number), _, _) => {
    number == 0 or (number > 0 and @after.scenes.has((mosaic, number - 1)))
  })
}

// Plans rely on what their scenes were when they were drafted.
fn Save.scenes_are_fixed(self) -> Bool {
  @after.scenes.all_changes(@before.scenes, (_, was, now) => {
    scene = was else return true
    scene.withdrawal is none and now == Scene { ..scene, withdrawal: now?.withdrawal }
  })
}

// Unlike the other rules on editions, this covers those that are being removed.
fn Save.releases_are_fixed(self) -> Bool {
  @after.editions.all_old_rows(@before.editions, was => was.released_at is none)
}

fn Save.owners_are_fixed(self) -> Bool {
  @every_edition((was, edition) => {
    earlier = was else return true
    edition.mosaic == earlier.mosaic
      and edition.customer == earlier.customer
      and edition.repairs == earlier.repairs
  })
}

// An editor approves a revision by its number, so that has to stand for just one plan.
fn Save.revisions_are_fixed(self) -> Bool {
  @every_edition((was, edition) => {
    draft = was else return not edition.is_released()
    if edition.is_released() {
      edition == Edition { ..draft, released_at: edition.released_at }
    } else {
      edition.revision > draft.revision
    }
  })
}

fn Save.plans_are_valid(self) -> Bool {
  @every_edition((_, edition) => {
    brief = @after.brief_for(edition, @now) catch _ { return false }
    edition.plan.is_valid(brief)
  })
}

fn Save.plans_hold_their_pins(self) -> Bool {
  @every_edition((_, edition) => {
    @after.mosaics.get(edition.mosaic) is some(mosaic)
      and pins.are_held(mosaic.grid, edition.pins, edition.plan.cells)
  })
}

fn Save.plans_are_in_scope(self) -> Bool {
  @every_edition((_, edition) => {
    brief = @after.brief_for(edition, @now) catch _ { return false }
    original = if edition.repairs is some(id) { @after.editions.get(id)?.plan } else { none }
    edition.plan.keeps_to_scope(brief, edition.pins, original)
  })
}

fn Save.scenes_are_unchanged(self) -> Bool {
  @after.scenes.all_changes(@before.scenes, (_, was, now) => was == now)
}

fn Save.repairs_of_releases_are_local(self) -> Bool {
  @every_edition((_, edition) => {
    id = edition.repairs else return true
    original = @after.editions.get(id) else return false
    original.is_released()
      and edition.mosaic == original.mosaic
      and edition.customer == original.customer
      and @differs_only_in_margins(original, edition)
  })
}

fn Save.repairs_in_place_are_local(self) -> Bool {
  @every_edition((was, edition) => @differs_only_in_margins(was else return true, edition))
}

fn Save.differs_only_in_margins(self, earlier: Edition, repaired: Edition) -> Bool {
  brief = @after.brief_for(earlier, @now) catch _ { return false }
  repair.stays_local(brief, earlier.plan, repaired.plan)
}

// A repair has each pin of its last revision, or of its original if it's new, or else lists the pin
// as dropped with its withdrawn scene.
fn Save.repairs_drop_only_withdrawn_pins(self) -> Bool {
  @every_edition((was, edition) => {
    earlier = was else @after.editions.get(edition.repairs else return true) else return false
    (kept, dropped) = (Set.of(edition.pins), Set.of(edition.dropped_pins))
    earlier.pins.all(pin => {
      kept.has(pin)
        or (dropped.has(pin) and @after.scene(earlier.mosaic, pin.scene).withdrawal is not none)
    })
  })
}

// Not even an editor may change the scope of a release's repair.
fn Save.repairs_keep_their_scope(self, may_redraft: Bool) -> Bool {
  @every_edition((was, edition) => {
    if edition.repairs is some(id) {
      @has_same_scope(@after.editions.get(id) else return false, edition)
    } else {
      may_redraft or @has_same_scope(was else return true, edition)
    }
  })
}

fn Save.has_same_scope(self, earlier: Edition, later: Edition) -> Bool {
  @after.mosaics.get(later.mosaic) is some(mosaic)
    and Bounds(mosaic.grid, later.scope).matches(earlier.scope)
}

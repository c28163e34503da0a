// Reading editions, and drafting, revising, discarding and releasing them.
part of state

const max_editions = 2_000  // for each mosaic, not counting its releases' repairs

pub fn State.edition(self, id: Str) -> Edition { error.found(@editions.get(id)) }

// The withdrawn scenes that an edition's plan names.
pub fn State.withdrawn_scenes(self, edition: Edition) -> List<Scene> {
  edition.plan.scenes
    .map(number => @scene(edition.mosaic, number))
    .filter(scene => scene.withdrawal is not none)
}

// The repair of a released edition, with its id.
pub fn State.repair_of(self, id: Str) -> (Text, Edition)? { @editions.find(it => it.repairs, id) }

// This reads no edition, so a withdrawal can pass over any number that have been repaired.
pub fn State.has_repair(self, id: Str) -> Bool { @editions.count_by(it => it.repairs, id) > 0 }

pub spec fn State.stored_original(self, edition: Edition) -> Plan? {
  @editions.row(try edition.repairs)?.plan
}

// The plan that an edition is a repair of, if it's a repair.
pub fn State.original_plan(self, edition: Edition) -> Plan? {
  original = @editions.get(try edition.repairs) else panic("a released edition is never removed")
  if not original.is_released() or original.customer != edition.customer {
    panic("a repair is of its own customer's release")
  }

  original.plan
}

pub fn State.add_draft(edit self, id: Str, draft: Edition, now: Moment) {
  if draft.repairs is none and @editions.count_by(it => it.quota, draft.mosaic) >= max_editions {
    fail error.conflict("This mosaic has no room for another edition.", code: "over_quota")
  }

  @check_scenes(draft, now)
  @editions.insert(id, draft)
}

fn State.draft(self, id: Str) -> Edition {
  draft = @edition(id)
  if draft.is_released() {
    fail error.conflict("The edition has been released.", code: "released")
  }

  draft
}

// Returns a draft, if it's still the revision that someone last saw.
pub fn State.draft_at(self, id: Str, revision: Int) -> Edition {
  draft = @draft(id)
  if draft.revision != revision {
    fail error.conflict("The draft is at revision {draft.revision}.", code: "wrong_revision")
  }

  draft
}

// Saves a draft's next revision, unless it has had another since this one was planned.
pub fn State.revise_draft(edit self, id: Str, revised: Edition, now: Moment) {
  _ = @draft_at(id, revised.revision - 1)
  @check_scenes(revised, now)
  @editions.put(id, revised)
}

pub fn State.discard_draft(edit self, id: Str) {
  if @draft(id).repairs is not none {
    fail error.conflict("A repair can be redrafted, but not discarded.", code: "is_repair")
  }

  @editions.remove(id)
}

pub fn State.release(edit self, id: Str, revision: Int, now: Moment) {
  // What's released is the revision that the editor named, just as it was.
  claim if succeeds {
    (old @editions).row(id) is some(approved)
      and approved.revision == revision
      and @editions.row(id) == Edition { ..approved, released_at: now }
  }

  draft = @draft_at(id, revision)
  @check_scenes(draft, now)
  @editions.put(id, Edition { ..draft, released_at: now })
}

// Fails if a scene that was available when the edition was planned no longer is.
fn State.check_scenes(self, edition: Edition, now: Moment) {
  for number in edition.plan.scenes {
    if not @scene(edition.mosaic, number).is_available(edition.customer, now) {
      fail error.conflict("The plan has a scene that isn't available now.", code: "stale_plan")
    }
  }
}

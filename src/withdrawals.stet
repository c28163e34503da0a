// Withdrawing a scene, and the jobs that then repair its editions. A withdrawal takes effect at
// once, and saves no more for many editions than for one, so that it fits when memory is full. It
// leaves a backlog, from which each edition gets its job when there's room.
import cores
import error
import json { Json }
import tasks
import server/http
import server/jobs
import server/rules
import server/saved_state { Tx }
import ./edition { Edition }
import ./ids
import ./scene { Scene, Withdrawal }
import ./state { Backlog, database, State }

// A job with no `withdrawn_at` was added by the withdrawal itself, as in earlier releases.
data Repair { edition: Text, withdrawn_at: Moment? = none }
Repair is Json { is_saved = true }

data Repairs {}

Repairs is jobs.Queue {
  name = "repairs"
  Value = Repair

  // Earlier releases saved just the edition's id.
  fn read(saved: jobs.SavedJson) -> Repair {
    if saved.text().starts_with("\{") {
      saved.read<Repair>()
    } else {
      Repair { edition: saved.text() }
    }
  }
}

// How many jobs one change adds. When memory is short, the store keeps only about 100.
const batch_size = 25

// Returns the ids of the editions that will be repaired. If one already has a repair, that's what
// gets repaired in its place.
pub fn withdraw(
  edit state: State,
  mosaic: Str,
  name: Str,
  withdrawal: Withdrawal,
  now: Moment,
) -> List<Text> {
  // The named scene is withdrawn with the chosen margin, and no edition that has it is overlooked.
  claim if succeeds {
    (old state).find_scene(mosaic, name) is some((number, scene))
      and scene.name == name
      and state.scenes.row((mosaic, number)) == Scene { ..scene, withdrawal }
      and every id: Text {
        if needs_repair(state, id, mosaic, u16(number)) { result.has(id) }
      }
      and (result.is_empty()
        or state.backlogs.row((mosaic, number)) == Backlog { withdrawn_at: now })
  }

  // Only the scene can be a reason to refuse, however many editions have it.
  claim succeeds
    == ((old state).find_scene(mosaic, name) is some((_, scene)) and scene.withdrawal is none)

  (number, scene) = error.found(state.find_scene(mosaic, name))
  if scene.withdrawal is not none {
    fail error.conflict("The scene has already been withdrawn.", code: "withdrawn")
  }

  state.scenes.put((mosaic, number), Scene { ..scene, withdrawal })
  affected = editions_to_repair(state, mosaic, u16(number))
  if not affected.is_empty() {
    state.backlogs.put((mosaic, number), Backlog { withdrawn_at: now })
  }

  affected
}

fn editions_to_repair(state: State, mosaic: Str, number: u16) -> List<Text> {
  claim every id: Text {
    if needs_repair(state, id, mosaic, number) { result.has(id) }
  }

  var affected = List<Text>()
  for row in state.editions.all_with_key(it => it.mosaic, mosaic) {
    invariant every id: Text {
      if needs_repair(state, id, mosaic, number) {
        affected.has(id) or _rest.rows_left().get(id) is not none
      }
    }

    id = row.key()
    if not state.has_repair(id) and row.value().plan.scenes.has(number) { affected.push(id) }
  }

  affected
}

// Whether an edition lists the scene, and no other is a repair of it.
spec fn needs_repair(state: State, id: Str, mosaic: Str, number: u16) -> Bool {
  state.editions.row(id) is some(edition)
    and edition.mosaic == mosaic
    and edition.plan.scenes.has(number)
    and every other: Text { state.editions.row(other)?.repairs != id }
}

pub fn add_repair_jobs(edit router: http.Router<Text>) {
  // A try fails if its draft or its scenes change before it's saved. The next one starts afresh.
  options = jobs.Options {
    waits: jobs.doubling(1s, 30s),
    give_up: :not_ever,
    max_concurrent: 2,
    try_timeout: 5m,
    limits: tasks.Limits { cpu: :total(2m) },
  }

  router.background(() => clear_backlogs())
  router.background(() => Repairs {}.run(database, :exact, plan_repair, save_repair, options))
}

// Runs until the server stops. `jobs.when_due` would do, but may hold a repair up for a second.
fn clear_backlogs() {
  while not tasks.is_canceled() {
    news = database.watch(state => state.backlogs.size() > 0)
    _ = news.key.wait_until(forever, () => news.is_due())
    scenes = database.state().backlogs.all().keys()
    for (mosaic, number) in scenes {
      // If the store has no room, this backlog waits for the next round.
      clear_backlog(mosaic, number) catch _ { _ = tasks.sleep(1s) }
    }
  }
}

fn clear_backlog(mosaic: Str, number: Int) {
  while database.state().backlogs.has((mosaic, number)) {
    database.change(rules.no_caller(), (state, tx) => add_jobs(edit state, edit tx, mosaic, number))
  }
}

// Adds the next batch of jobs for a withdrawn scene, and removes its backlog after the last.
fn add_jobs(edit state: State, edit tx: Tx, mosaic: Str, number: Int) {
  backlog = state.backlogs.get((mosaic, number)) else return
  batch = next_batch(state, mosaic, u16(number), backlog.done_through)
  for job in batch { Repairs {}.add(edit tx, mosaic, job) }

  if batch.size == batch_size {
    done_through = batch[batch.size - 1].edition
    state.backlogs.put((mosaic, number), Backlog { ..backlog, done_through })
  } else {
    state.backlogs.remove((mosaic, number))
  }
}

fn next_batch(state: State, mosaic: Str, number: u16, done_through: Str) -> List<Repair> {
  is_withdrawn = state.scenes_of(mosaic).map(scene => scene.withdrawal is not none)
  var batch = List<Repair>()
  for row in state.editions.all_with_key(it => it.mosaic, mosaic).after(done_through) {
    id = row.key()
    if state.has_repair(id) { continue }
    used = row.value().plan.scenes
    if not used.has(number) { continue }

    // If another of its withdrawn scenes has no backlog left, the edition got a job for that one. A
    // job lasts until its edition has a plan with no withdrawn scene, so one is enough.
    lost = used.filter(other => is_withdrawn[other])
    times = lost.filter_map(other => state.backlogs.get((mosaic, Int(other)))?.withdrawn_at)
    if times.size < lost.size { continue }

    batch.push(Repair { edition: id, withdrawn_at: times.min() })
    if batch.size == batch_size { break }
  }

  batch
}

// `new_id` is for the draft, if it's a released edition's first repair.
data Planned { draft: Edition?, new_id: Text }

fn plan_repair(job: jobs.Job<Repair>) -> Planned {
  (state, now) = (database.state(), Clock.now())
  draft = cores.compute(() => repair_for(state, job.value.edition, now))
    else fail error.unavailable("the server is too busy to plan a repair")
  Planned {
    draft,
    new_id: ids.for_repair(job.value.edition, job.value.withdrawn_at else job.added_at),
  }
}

// Returns none if there's nothing left to repair.
fn repair_for(state: State, id: Str, now: Moment) -> Edition? {
  // The repair is planned for the edition's own customer, from its own plan and pins.
  claim if succeeds and result is some(repaired) {
    state.editions.row(id) is some(before)
      and state.brief_for(before, now) returns brief
      and repaired.released_at is none
      and if before.is_released() {
        repaired.repairs == id and repaired.is_mended_from(before, brief, before.plan)
      } else {
        repaired.repairs == before.repairs
          and repaired.revision == before.revision + 1
          and repaired.is_mended_from(before, brief, state.stored_original(before) else before.plan)
      }
  }

  // It names no withdrawn scene, and brings in none from another customer's period.
  claim if succeeds and result is some(repaired) and state.editions.row(id) is some(before) {
    every cell, source in repaired.plan.cells.value {
      if source is some(number) and state.scenes.row((before.mosaic, Int(number))) is some(scene) {
        scene.withdrawal is none
          and if scene.exclusive is some(held)
              and before.plan.cells.value.get(cell) != some(source) {
                held.customer == before.customer or held.until <= now
              }
      }
    }
  }

  // No pin is lost without being listed.
  claim if succeeds and result is some(repaired) and state.editions.row(id) is some(before) {
    every pin in before.pins { repaired.pins.has(pin) or repaired.dropped_pins.has(pin) }
  }

  // Nothing but a pin that can't be kept stops a repair, whatever other scenes there are.
  claim if state.editions.row(id) is some(edition)
      and state.brief_for(edition, now) returns brief
      and edition.can_keep_pins(brief) {
    succeeds
  }

  // An edition with a withdrawn scene is passed over only if it already has a repair.
  claim if succeeds and result is none and state.editions.row(id) is some(edition) {
    state.repair_of(id) is not none or every number in edition.plan.scenes {
      state.scenes.row((edition.mosaic, Int(number)))?.withdrawal is none
    }
  }

  current = try state.editions.get(id)
  if state.withdrawn_scenes(current).is_empty() or state.repair_of(id) is not none { return none }

  brief = state.brief_for(current, now)
  {
    if current.is_released() {
      current.first_repair(id, brief)
    } else {
      current.mended(brief, state.original_plan(current) else current.plan)
    }
  } catch bad {
    fail error.other("the pin at ({bad.x}, {bad.y}) can't be kept")
  }
}

fn save_repair(edit state: State, edit tx: Tx, job: Repair, planned: Planned) {
  // What was planned is saved as it is, unless the edition has got a repair in the meantime.
  claim if succeeds and planned.draft is some(repaired) {
    if repaired.repairs != job.edition {
      state.editions.row(job.edition) == repaired
    } else {
      (old state).repair_of(job.edition) is not none
        or state.editions.row(planned.new_id) == repaired
    }
  }

  draft = planned.draft else return
  if draft.repairs != job.edition {
    state.revise_draft(job.edition, draft, tx.now)
  } else if state.repair_of(job.edition) is none {  // Another withdrawal's job may have drafted it.
    state.add_draft(planned.new_id, draft, tx.now)
  }
}

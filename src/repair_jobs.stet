// The queue of jobs that repair editions, and how each plans and saves its repair.
import cores
import error
import json { Json }
import tasks
import server/jobs
import server/saved_state { Tx }
import ./edition { Edition }
import ./ids
import ./state { database, State }

// A job with no `withdrawn_at` is from an older build of this program, in which the withdrawal
// itself added it.
pub data RepairJob { edition: Text, withdrawn_at: Moment? = none }
pub RepairJob is Json { is_saved = true }

pub data RepairQueue {}

pub RepairQueue is jobs.Queue {
  name = "repairs"
  Value = RepairJob

  // Older builds saved just the edition's id.
  fn read(saved: jobs.SavedJson) -> RepairJob {
    if saved.text().starts_with("\{") {
      saved.read<RepairJob>()
    } else {
      RepairJob { edition: saved.text() }
    }
  }
}

// Runs the jobs until the server stops.
pub fn run() {
  // A try fails if its draft or its scenes change before it's saved. The next one starts afresh.
  options = jobs.Options {
    waits: jobs.doubling(1s, 30s),
    give_up: :not_ever,
    max_concurrent: 2,
    try_timeout: 5m,
    limits: tasks.Limits { cpu: :total(2m) },
  }

  RepairQueue {}.run(database, :exact, plan_repair, save_repair, options)
}

// A draft is repaired in place, as its next revision. A release never changes, so its repair is a
// new edition, with this id.
type Placement = in_place | new_edition(Text)

data Planned { draft: Edition, placement: Placement }

fn plan_repair(job: jobs.Job<RepairJob>) -> Planned? {
  (state, now) = (database.state(), Clock.now())
  new_id = ids.for_repair(job.value.edition, job.value.withdrawn_at else job.added_at)
  cores.compute(() => repair_for(state, job.value.edition, new_id, now))
    else fail error.unavailable("the server is too busy to plan a repair")
}

// Returns none if there's nothing left to repair. `new_id` is used only for a release's repair.
fn repair_for(state: State, id: Str, new_id: Str, now: Moment) -> Planned? {
  // The repair is planned for the edition's own customer, from its own plan and pins.
  claim if succeeds and result is some(Planned { draft: repaired, placement }) {
    state.editions.row(id) is some(before)
      and state.brief_for(before, now) returns brief
      and repaired.released_at is none
      and if before.is_released() {
        placement == :new_edition(new_id)
          and repaired.repairs == id
          and repaired.is_mended_from(before, brief, before.plan)
      } else {
        placement is :in_place
          and repaired.repairs == before.repairs
          and repaired.revision == before.revision + 1
          and repaired.is_mended_from(before, brief, state.stored_original(before) else before.plan)
      }
  }

  // It names no withdrawn scene, and brings in none from another customer's period.
  claim if succeeds and result?.draft is some(repaired) and state.editions.row(id) is some(before) {
    every cell, source in repaired.plan.cells.value {
      if source is some(number) and state.scenes.row((before.mosaic, Int(number))) is some(scene) {
        scene.withdrawal is none
          and if scene.exclusive is some(held)
              and before.plan.cells.value.get(cell) != some(source) {
                held.customer == before.customer or held.until <= now
              }
      }
    }
  }

  // No pin is lost without being listed.
  claim if succeeds and result?.draft is some(repaired) and state.editions.row(id) is some(before) {
    every pin in before.pins { repaired.pins.has(pin) or repaired.dropped_pins.has(pin) }
  }

  // Nothing but a pin that can't be kept stops a repair, whatever other scenes there are.
  claim if state.editions.row(id) is some(edition)
      and state.brief_for(edition, now) returns brief
      and edition.can_keep_pins(brief) {
    succeeds
  }

  // An edition with a withdrawn scene is passed over only if it already has a repair.
  claim if succeeds and result is none and state.editions.row(id) is some(edition) {
    state.repair_of(id) is not none or every number in edition.plan.scenes {
      state.scenes.row((edition.mosaic, Int(number)))?.withdrawal is none
    }
  }

  current = try state.editions.get(id)
  if state.withdrawn_scenes(current).is_empty() or state.repair_of(id) is not none { return none }

  brief = state.brief_for(current, now)
  {
    if current.is_released() {
      Planned { draft: current.first_repair(id, brief), placement: :new_edition(new_id) }
    } else {
      draft = current.mended(brief, state.original_plan(current) else current.plan)
      Planned { draft, placement: :in_place }
    }
  } catch bad {
    fail error.other("the pin at ({bad.x}, {bad.y}) can't be kept")
  }
}

fn save_repair(edit state: State, edit tx: Tx, job: RepairJob, planned: Planned?) {
  // What was planned is saved as it is, unless the edition has got a repair in the meantime.
  claim if succeeds and planned is some(Planned { draft, placement }) {
    match placement {
      :in_place => state.editions.row(job.edition) == draft
      :new_edition(new_id) =>
        (old state).repair_of(job.edition) is not none or state.editions.row(new_id) == draft
    }
  }

  Planned { draft, placement } = planned else return
  match placement {
    :in_place => state.revise_draft(job.edition, draft, tx.now)

    // Another withdrawal's job may have drafted it already.
    :new_edition(new_id) => if state.repair_of(job.edition) is none {
      state.add_draft(new_id, draft, tx.now)
    }
  }
}

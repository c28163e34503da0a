// Withdrawing a scene, and the jobs that then repair its editions. A withdrawal takes effect at
// once, however many editions there are to repair.
import cores
import error
import tasks
import server/http
import server/jobs
import server/saved_state { Tx }
import ./edition { Edition }
import ./scene { Scene, Withdrawal }
import ./state { database, State }

// Each job holds an edition's id.
data Repairs {}
Repairs is jobs.Queue { name = "repairs" }

// Returns the ids of the editions that will be repaired.
pub fn withdraw(
  edit state: State,
  edit tx: Tx,
  mosaic: Str,
  name: Str,
  withdrawal: Withdrawal,
) -> List<Text> {
  (number, scene) = error.found(state.find_scene(mosaic, name))
  if scene.withdrawal is not none {
    fail error.conflict("The scene has already been withdrawn.", code: "withdrawn")
  }

  state.scenes.put((mosaic, number), Scene { ..scene, withdrawal })
  var affected = List<Text>()
  for row in state.editions.all_with_key(it => it.mosaic, mosaic) {
    edition = row.value()
    if edition.plan.scenes.has(u16(number)) and not edition.is_released() {
      affected.push(row.key())
    }
  }

  for id in affected { Repairs {}.add(edit tx, mosaic, id) }
  affected
}

pub fn add_repair_jobs(edit router: http.Router<Text>) {
  // A try fails if its draft or its scenes change before it's saved. The next one starts afresh.
  options = jobs.Options {
    give_up: :not_ever,
    max_concurrent: 2,
    try_timeout: 5m,
    limits: tasks.Limits { cpu: :total(2m) },
  }

  router.background(() => Repairs {}.run(database, :exact, plan_repair, save_repair, options))
}

// Returns none if there's nothing left to repair.
fn plan_repair(job: jobs.Job<Text>) -> Edition? {
  (state, now) = (database.state(), Clock.now())
  cores.compute(() => repair_for(state, job.value, now))
    else fail error.unavailable("the server is too busy to plan a repair")
}

fn repair_for(state: State, id: Str, now: Moment) -> Edition? {
  current = try state.editions.get(id)
  if state.withdrawn_scenes(current).is_empty() { return none }

  brief = state.brief(current.mosaic, current.customer, current.settings, now)
  current.mended(brief, current.plan) catch bad {
    fail error.other("the pin at ({bad.x}, {bad.y}) can't be kept")
  }
}

fn save_repair(edit state: State, edit tx: Tx, id: Text, planned: Edition?) {
  if planned is some(revised) { state.revise_draft(id, revised, tx.now) }
}

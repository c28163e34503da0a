// Turns each withdrawal's backlog into jobs that repair its editions, as the store has room for
// them.
import tasks
import server/jobs { Queue }
import server/rules
import server/saved_state { Tx }
import ./repair_jobs { RepairJob, RepairQueue }
import ./state { Backlog, database, State }
import ./withdrawals

// How many jobs one change adds. When memory is short, the store keeps only about 100.
const batch_size = 25

// Runs until the server stops. `jobs.when_due` would do, but may hold a repair up for a second.
pub fn run() {
  while not tasks.is_canceled() {
    news = database.watch(state => state.backlogs.size() > 0)
    _ = news.key.wait_until(forever, () => news.is_due())
    scenes = database.state().backlogs.all().keys()
    for (mosaic, number) in scenes {
      // If the store has no room, this backlog waits for the next round.
      clear_backlog(mosaic, number) catch _ { _ = tasks.sleep(1s) }
    }
  }
}

fn clear_backlog(mosaic: Str, number: Int) {
  while database.state().backlogs.has((mosaic, number)) {
    database.change(rules.no_caller(), (state, tx) => add_jobs(edit state, edit tx, mosaic, number))
  }
}

// Adds the next batch of jobs for a withdrawn scene, and removes its backlog after the last.
pub fn add_jobs(edit state: State, edit tx: Tx, mosaic: Str, number: Int) {
  backlog = state.backlogs.get((mosaic, number)) else return
  batch = next_batch(state, mosaic, u16(number), backlog.done_through)
  for job in batch { RepairQueue {}.add(edit tx, mosaic, job) }

  if batch.size == batch_size {
    done_through = batch[batch.size - 1].edition
    state.backlogs.put((mosaic, number), Backlog { ..backlog, done_through })
  } else {
    state.backlogs.remove((mosaic, number))
  }
}

fn next_batch(state: State, mosaic: Str, number: u16, done_through: Str) -> List<RepairJob> {
  is_withdrawn = state.scenes_of(mosaic).map(scene => scene.withdrawal is not none)
  var batch = List<RepairJob>()
  for row in state.editions.all_with_key(it => it.mosaic, mosaic).after(done_through) {
    if not withdrawals.needs_repair(state, row, number) { continue }

    // If another of its withdrawn scenes has no backlog left, the edition got a job for that one. A
    // job lasts until its edition has a plan with no withdrawn scene, so one is enough.
    lost = row.read(edition => edition.plan.scenes.filter(other => is_withdrawn[other]))
    times = lost.filter_map(other => state.backlogs.get((mosaic, Int(other)))?.withdrawn_at)
    if times.size < lost.size { continue }

    batch.push(RepairJob { edition: row.key(), withdrawn_at: times.min() })
    if batch.size == batch_size { break }
  }

  batch
}

// Withdrawing a scene. That takes effect at once, and saves no more for many editions than for one,
// so that it fits when memory is full. It leaves a backlog, which backlogs.stet turns into a job
// for each edition, and repair_jobs.stet runs those.
import error
import server/store
import ./edition { Edition }
import ./scene { Scene, Withdrawal }
import ./state { Backlog, State }

// Returns the ids of the editions that will be repaired. If one already has a repair, that's what
// gets repaired in its place.
pub fn withdraw(
  edit state: State,
  mosaic: Str,
  name: Str,
  withdrawal: Withdrawal,
  now: Moment,
) -> List<Text> {
  // The named scene is withdrawn with the chosen margin, and no edition that has it is overlooked.
  claim if succeeds {
    (old state).find_scene(mosaic, name) is some((number, scene))
      and scene.name == name
      and state.scenes.row((mosaic, number)) == Scene { ..scene, withdrawal }
      and every id: Text {
        if needs_repair_spec(state, id, mosaic, u16(number)) { result.has(id) }
      }
      and (result.is_empty()
        or state.backlogs.row((mosaic, number)) == Backlog { withdrawn_at: now })
  }

  // Only the scene can be a reason to refuse, however many editions have it.
  claim succeeds
    == ((old state).find_scene(mosaic, name) is some((_, scene)) and scene.withdrawal is none)

  (number, scene) = error.found(state.find_scene(mosaic, name))
  if scene.withdrawal is not none {
    fail error.conflict("The scene has already been withdrawn.", code: "withdrawn")
  }

  state.scenes.put((mosaic, number), Scene { ..scene, withdrawal })
  affected = editions_to_repair(state, mosaic, u16(number))
  if not affected.is_empty() {
    state.backlogs.put((mosaic, number), Backlog { withdrawn_at: now })
  }

  affected
}

fn editions_to_repair(state: State, mosaic: Str, number: u16) -> List<Text> {
  claim every id: Text {
    if needs_repair_spec(state, id, mosaic, number) { result.has(id) }
  }

  var affected = List<Text>()
  for row in state.editions.all_with_key(it => it.mosaic, mosaic) {
    invariant every id: Text {
      if needs_repair_spec(state, id, mosaic, number) {
        affected.has(id) or _rest.rows_left().get(id) is not none
      }
    }

    if needs_repair(state, row, number) { affected.push(row.key()) }
  }

  affected
}

// Whether an edition lists the scene, and no other is a repair of it.
spec fn needs_repair_spec(state: State, id: Str, mosaic: Str, number: u16) -> Bool {
  state.editions.row(id) is some(edition)
    and edition.mosaic == mosaic
    and edition.plan.scenes.has(number)
    and every other: Text { state.editions.row(other)?.repairs != id }
}

// Whether an edition needs a repair once the scene with this number is withdrawn from its mosaic.
pub fn needs_repair(state: State, row: store.IndexRow<Text, Text, Edition>, number: u16) -> Bool {
  not state.has_repair(row.key()) and row.read(edition => edition.plan.scenes.has(number))
}

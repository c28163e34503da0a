import server/jobs { Queue }
import ./drawing { brief_for, drawn, plan_of, today }
import ./edition { Edition, fresh_plan }
import ./scene { Withdrawal }
import ./state { Mosaic }
import ./withdrawals { withdraw }

test "an edition that loses several scenes in a row waits on just one job" {
  var state = State {}, tx = saved_state.fake_tx("eve", today.start_of_day())
  brief = brief_for(3, 1, [drawn("a", 1, "#.."), drawn("b", 1, ".#."), drawn("c", 1, "..#")])
  state.mosaics.insert("m", Mosaic { name: "Strip", grid: brief.grid })
  for scene in brief.scenes { state.add_scene("m", scene) }
  plan = fresh_plan(brief, [])
  draft = Edition { mosaic: "m", customer: "ann", settings: brief.settings, pins: [], plan }
  state.add_draft("e", draft, tx.now)

  faulty = Withdrawal { reason: "x", margin: 0 }
  for number, scene in brief.scenes {
    expect withdraw(edit state, "m", scene.name, faulty, tx.now) == ["e"]
    add_jobs(edit state, edit tx, "m", number)
    expect RepairQueue {}.count_for(tx, "m") == 1
  }
}

type Count = Int where 0 <= it <= 150
type Half = Int where 0 <= it <= 1

test "however two backlogs take turns, each edition gets a job, dated by its first withdrawal" (
  count: Count,
  turns: [Half; 6],
) {
  var state = State {}, tx = saved_state.fake_tx("eve", today.start_of_day())
  brief = brief_for(2, 1, [drawn("a", 1, "#."), drawn("b", 1, ".#")])
  state.mosaics.insert("m", Mosaic { name: "Pair", grid: brief.grid })
  for scene in brief.scenes { state.add_scene("m", scene) }
  for number in 0..count {
    plan = plan_of(["ab", "a.", ".b", ".."][number % 4])
    draft = Edition { mosaic: "m", customer: "ann", settings: brief.settings, pins: [], plan }
    state.add_draft(number.zero_pad(3), draft, tx.now)
  }

  // A scene's first turn withdraws it, and each of its others adds a batch of jobs.
  var wanted = Map<Text, Moment?>()
  for at, number in copy turns[..] + List.filled_by(10, turn => turn % 2) {
    if state.scene("m", number).withdrawal is none {
      (name, now) = (brief.scenes[number].name, tx.now + 1h * at)
      affected = withdraw(edit state, "m", name, Withdrawal { reason: "x", margin: 0 }, now)
      for id in affected { _ = wanted.get_or_insert(id, now) }
    } else {
      add_jobs(edit state, edit tx, "m", number)
    }
  }

  var queued = Set<Text>()
  while RepairQueue {}.first_for(tx, "m") is some(job) {
    expect wanted.get(job.value.edition) == some(job.value.withdrawn_at)
    queued.add(job.value.edition)
    RepairQueue {}.cancel(edit tx, job)
  }

  expect queued.size == count - count / 4 and state.backlogs.size() == 0
}

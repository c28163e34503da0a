import server/jobs { Queue }
import ./drawing { drawn, today }
import ./scene { Withdrawal }
import ./stored { edition_of, state_with }
import ./withdrawals { withdraw }

test "an edition that loses several scenes in a row waits on just one job" {
  scenes = [drawn("a", 1, "#.."), drawn("b", 1, ".#."), drawn("c", 1, "..#")]
  var state = state_with(3, 1, scenes), tx = saved_state.fake_tx("eve", today.start_of_day())
  state.add_draft("e", edition_of("abc"), tx.now)

  faulty = Withdrawal { reason: "x", margin: 0 }
  for number, scene in scenes {
    expect withdraw(edit state, "m", scene.name, faulty, tx.now) == ["e"]
    add_jobs(edit state, edit tx, "m", number)
    expect RepairQueue {}.count_for(tx, "m") == 1
  }
}

type Count = Int where 0 <= it <= 150
type Half = Int where 0 <= it <= 1

test "however two backlogs take turns, each edition gets a job, dated by its first withdrawal" (
  count: Count,
  turns: [Half; 6],
) {
  scenes = [drawn("a", 1, "#."), drawn("b", 1, ".#")]
  var state = state_with(2, 1, scenes), tx = saved_state.fake_tx("eve", today.start_of_day())
  for number in 0..count {
    state.add_draft(number.zero_pad(3), edition_of(["ab", "a.", ".b", ".."][number % 4]), tx.now)
  }

  // A scene's first turn withdraws it, and each of its others adds a batch of jobs.
  var wanted = Map<Text, Moment?>()
  for at, number in copy turns[..] + List.filled_by(10, turn => turn % 2) {
    if state.scene("m", number).withdrawal is none {
      (name, now) = (scenes[number].name, tx.now + 1h * at)
      affected = withdraw(edit state, "m", name, Withdrawal { reason: "x", margin: 0 }, now)
      for id in affected { _ = wanted.get_or_insert(id, now) }
    } else {
      add_jobs(edit state, edit tx, "m", number)
    }
  }

  var queued = Set<Text>()
  while RepairQueue {}.first_for(tx, "m") is some(job) {
    expect wanted.get(job.value.edition) == some(job.value.withdrawn_at)
    queued.add(job.value.edition)
    RepairQueue {}.cancel(edit tx, job)
  }

  expect queued.size == count - count / 4 and state.backlogs.size() == 0
}

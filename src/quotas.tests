// How many scenes and editions a mosaic has room for.
import error
import server/saved_state
import ./drawing { drawn, today }
import ./edition { Edition }
import ./repair_jobs { run_job }
import ./scene { Withdrawal }
import ./stored { edition_of, state_with }
import ./withdrawals { withdraw }

test "a mosaic has at most 5,000 scenes" {
  var state = state_with(6, 1, [])
  for number in 0..4_999 {
    state.scenes.put(("m", number), drawn("s{number}", 1, "#....."))
  }

  state.add_scene("m", drawn("last", 1, "#....."))
  expect state.add_scene("m", drawn("extra", 1, "#.....")) fails error.Error { status: 409, .. }
}

data StoredEdition { is_repair: Bool, is_released: Bool, is_revised: Bool, is_elsewhere: Bool }

test "a mosaic has room for just 2,000 editions of its own besides repairs, whatever it holds" (
  stored: [StoredEdition; 8],
) {
  var state = state_with(6, 1, [])
  blank = edition_of("......")
  for at, kind in stored {
    var edition = copy blank
    if kind.is_repair { edition.repairs = "original {at}" }
    if kind.is_released { edition.released_at = Moment.epoch() }
    if kind.is_revised { edition.revision = 2 }
    if kind.is_elsewhere { edition.mosaic = "n" }
    state.editions.put("stored {at}", edition)
  }

  room = 2_000 - stored.count(kind => not kind.is_repair and not kind.is_elsewhere)
  for number in 0..room { state.add_draft("{number}", blank, Moment.epoch()) }
  expect state.add_draft("extra", blank, Moment.epoch()) fails error.Error { status: 409, .. }
  state.add_draft("repair", Edition { ..blank, repairs: "0" }, Moment.epoch())
}

test "the repairs of 1,000 releases leave room for 1,000 more editions" {
  var state = state_with(1, 1, [drawn("a", 1, "#")])
  var tx = saved_state.fake_tx("eve", today.start_of_day())
  for number in 0..1_000 {
    state.add_draft("release {number}", edition_of("a"), tx.now)
    state.release("release {number}", 1, tx.now)
  }

  for id in withdraw(edit state, "m", "a", Withdrawal { reason: "x", margin: 0 }, tx.now) {
    run_job(edit state, edit tx, id)
  }

  (repair, _) = state.repair_of("release 0") else panic("it has been repaired")
  state.release(repair, 1, tx.now)
  expect state.editions.size() == 2_000

  blank = edition_of(".")
  for number in 0..1_000 { state.add_draft("draft {number}", blank, tx.now) }
  expect state.add_draft("extra", blank, tx.now) fails error.Error { status: 409, .. }
  state.discard_draft("draft 0")
  state.add_draft("extra", blank, tx.now)
}

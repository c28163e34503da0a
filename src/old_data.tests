// Starts the server on data that was saved earlier, by this build or an older one.
import json
import server/jobs
import server/rules
import server/saved_state
import server/scenarios
import ./clients { root_settings, sign_up }
import ./main
import ./scene { Withdrawal }
import ./state { database }
import ./withdrawals { release_strip, withdraw }

// The forms in which a repair may be waiting. Only older builds saved a job as a bare id.
type Waiting = backlog | json_job | bare_id

// The repairs' queue, which saves each job as the text that it's given.
data RawQueue {}
RawQueue is jobs.Queue { name = "repairs" }

// Withdraws scene c while the server is stopped, so that its repairs are waiting when it starts.
fn withdraw_offline(form: Waiting) {
  with saved_state.Store = database.open() {
    database.change(rules.no_caller(), (state, tx) => {
      mosaic = state.mosaics.all().keys()[0]
      affected = withdraw(edit state, mosaic, "c", Withdrawal { reason: "x", margin: 1 }, tx.now)
      if form is :backlog { return }

      state.backlogs.clear()
      for id in affected {
        json_job = json.object().put("edition", id).put("withdrawn_at", tx.now).finish()
        RawQueue {}.add(edit tx, mosaic, if form is :json_job { json_job } else { id })
      }
    })

    database.close()
  }
}

fn main_with_waiting_repairs() -> u8 {
  if Env.get("WITHDRAW") is some(name) {
    withdraw_offline(Waiting.from_name(name) else panic("that's a form")) catch _ { return 1 }
  }

  main.main()
}

test "repairs that are waiting at a start are drafted, whatever form they're in" with scenarios {
  form = each(Waiting.all)
  scenarios.run(main_with_waiting_repairs, settings: root_settings, () => {
    (studio, id) = release_strip(sign_up("ann"))
    scenarios.start(["WITHDRAW={form.name}"])
    expect studio.picture(studio.repair_of(id)) == "bbaaaaadd.."
  })
}

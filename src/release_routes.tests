import tasks
import server/scenarios { kill, move_clock, start }
import ./clients { id_of, open_studio, pin, plan_in, sign_up, with_server }
import ./drawing { today }
import ./scene { Exclusivity }

const midnight = today.start_of_day() + 24h

test "a customer sees an edition once it's released, and nobody else does" with scenarios {
  with_server(() => {
    (studio, ann, bo) = (open_studio(4, 1), sign_up("ann"), sign_up("bo"))
    studio.add("a", 1, "###~")
    id = studio.draft(id_of(ann))
    expect ann.get("/releases/{id}").status() == 404
    expect ann.get("/releases").int_at("items.size") == 0

    expect studio.analyst.post("/editions/{id}/release", `{"revision":1}`).status() == 403
    expect studio.release(id).text_at("status") == "released"
    kill()
    start([])
    expect plan_in(ann.get("/releases/{id}")) == "aaa."
    expect ann.get("/releases").text_at("items.0.id") == id
    expect bo.get("/releases/{id}").status() == 404
    expect bo.get("/releases").int_at("items.size") == 0
  })
}

test "a released edition can't be redrafted, discarded or released again" with scenarios {
  with_server(() => {
    studio = open_studio(4, 1)
    id = studio.draft(id_of(sign_up("ann")))
    expect studio.release(id).status() == 200
    expect studio.redraft(id, 1).text_at("error") == "released"
    expect studio.editor.delete("/editions/{id}").text_at("error") == "released"
    expect studio.release(id).text_at("error") == "released"
  })
}

test "a release that races with a redraft has the plan that was approved, or is refused"
    with scenarios {
  with_server(() => {
    (studio, ann) = (open_studio(4, 1), sign_up("ann"))
    studio.add("a", 1, "####")
    studio.add("b", 90, "####")
    id = studio.draft(id_of(ann))
    (released, redrafted) = simulate(only: [], () => {
      tasks.all(() => studio.release(id), () => studio.redraft(id, 1, pin("b", 0, 0)))
    })

    if released.status() == 200 {
      expect redrafted.status() == 409 and plan_in(ann.get("/releases/{id}")) == "aaaa"
    } else {
      expect redrafted.status() == 200 and ann.get("/releases/{id}").status() == 404
    }
  })
}

test "an exclusive scene reaches other customers only after its period" with scenarios {
  with_server(() => {
    (studio, ann, bo) = (open_studio(4, 1), sign_up("ann"), sign_up("bo"))
    studio.add("a", 90, "##..")
    studio.add("b", 1, "####", Exclusivity { customer: id_of(bo), until: midnight })
    (for_ann, for_bo) = (studio.draft(id_of(ann)), studio.draft(id_of(bo)))
    expect studio.picture(for_ann) == "aa.." and studio.picture(for_bo) == "bbbb"
    expect studio.redraft(for_ann, 1, pin("b", 0, 0)).text_at("error") == "unusable_pin"

    move_clock(24h)
    _ = studio.redraft(for_ann, 1)
    expect studio.release(for_ann, 2).status() == 200
    expect plan_in(ann.get("/releases/{for_ann}")) == "bbbb"
  })
}

test "an exclusive scene is held back again if the clock turns out to have been fast"
    with scenarios {
  with_server(() => {
    (studio, ann, bo) = (open_studio(4, 1), sign_up("ann"), sign_up("bo"))
    studio.add("b", 1, "####", Exclusivity { customer: id_of(bo), until: midnight })
    move_clock(24h)
    (released, drafted) = (studio.draft(id_of(ann)), studio.draft(id_of(ann)))
    expect studio.release(released).status() == 200

    move_clock(-24h)
    expect studio.release(drafted).text_at("error") == "stale_plan"
    expect ann.get("/releases/{released}").text_at("error") == "embargoed"

    _ = studio.withdraw("b", 0)
    expect ann.get("/releases").json_at("items.0.withdrawn_scenes") == "[]"
    move_clock(24h)
    expect ann.get("/releases").json_at("items.0.withdrawn_scenes") == `["b"]`
  })
}

import json
import tasks
import server/scenarios { TestClient, anonymous, kill, move_clock, start }
import ./bodies { ScopeBody, pin, span, summer, unsmoothed }
import ./clients { id_of, sign_up, with_server }
import ./drawing { days_ago, in_2026, today }
import ./grid { Area }
import ./scene { Exclusivity }
import ./studio { Studio, columns_at, open_studio, picture_in }

const midnight = today.start_of_day() + 24h

test "a customer sees an edition once it's released, and nobody else does" with scenarios {
  with_server(() => {
    (studio, ann, bo) = (open_studio(4, 1), sign_up("ann"), sign_up("bo"))
    studio.add("a", days_ago(1), "###~")
    id = studio.draft(id_of(ann))
    expect ann.get("/releases/{id}").status() == 404
    expect ann.get("/releases").int_at("items.size") == 0

    expect studio.analyst.post("/editions/{id}/release", `{"revision":1}`).status() == 403
    expect studio.release(id).text_at("status") == "released"
    kill()
    start([])
    expect picture_in(ann.get("/releases/{id}")) == "aaa."
    expect ann.get("/releases").text_at("items.0.id") == id
    expect bo.get("/releases/{id}").status() == 404
    expect bo.get("/releases").int_at("items.size") == 0
  })
}

test "a released edition can't be redrafted, discarded or released again" with scenarios {
  with_server(() => {
    studio = open_studio(4, 1)
    id = studio.publish(id_of(sign_up("ann")))
    expect studio.redraft(id, 1).text_at("error") == "released"
    expect studio.editor.delete("/editions/{id}").text_at("error") == "released"
    expect studio.release(id).text_at("error") == "released"
  })
}

test "a release that races with a redraft has the plan that was approved, or is refused"
    with scenarios {
  with_server(() => {
    (studio, ann) = (open_studio(4, 1), sign_up("ann"))
    studio.add("a", days_ago(1), "####")
    studio.add("b", days_ago(90), "####")
    id = studio.draft(id_of(ann))
    (released, redrafted) = simulate(only: [], () => {
      tasks.all(() => studio.release(id), () => studio.redraft(id, 1, pins: [pin("b", 0)]))
    })

    if released.status() == 200 {
      expect redrafted.status() == 409 and picture_in(ann.get("/releases/{id}")) == "aaaa"
    } else {
      expect redrafted.status() == 200 and ann.get("/releases/{id}").status() == 404
    }
  })
}

test "an exclusive scene reaches other customers only after its period" with scenarios {
  with_server(() => {
    (studio, ann, bo) = (open_studio(4, 1), sign_up("ann"), sign_up("bo"))
    studio.add("a", days_ago(90), "##..")
    studio.add("b", days_ago(1), "####", Exclusivity { customer: id_of(bo), until: midnight })
    (for_ann, for_bo) = (studio.draft(id_of(ann)), studio.draft(id_of(bo)))
    expect studio.picture(for_ann) == "aa.." and studio.picture(for_bo) == "bbbb"
    expect studio.redraft(for_ann, 1, pins: [pin("b", 0)]).text_at("error") == "unusable_pin"

    move_clock(24h)
    _ = studio.redraft(for_ann, 1)
    expect studio.release(for_ann, 2).status() == 200
    expect picture_in(ann.get("/releases/{for_ann}")) == "bbbb"
  })
}

test "an exclusive scene is held back again if the clock turns out to have been fast"
    with scenarios {
  with_server(() => {
    (studio, ann, bo) = (open_studio(4, 1), sign_up("ann"), sign_up("bo"))
    studio.add("b", days_ago(1), "####", Exclusivity { customer: id_of(bo), until: midnight })
    move_clock(24h)
    (released, drafted) = (studio.publish(id_of(ann)), studio.draft(id_of(ann)))

    move_clock(-24h)
    expect studio.release(drafted).text_at("error") == "stale_plan"
    expect ann.get("/releases/{released}").text_at("error") == "embargoed"
    expect ann.get("/releases/{released}/gaps").text_at("error") == "embargoed"

    _ = studio.withdraw("b", 0)
    expect ann.get("/releases").json_at("items.0.withdrawn_scenes") == "[]"
    move_clock(24h)
    expect ann.get("/releases").json_at("items.0.withdrawn_scenes") == `["b"]`
  })
}

// Drafts an edition for Ann that has six gaps.
fn with_gaps() -> (Studio, TestClient, Text) {
  (studio, ann) = (open_studio(8, 1), sign_up("ann"))
  studio.add("june", in_2026("06-15"), "#~~.....")
  studio.add("sep", in_2026("09-03"), ".#......")
  studio.add("wet", in_2026("12-01"), "...~....")
  studio.add("hazy", in_2026("07-01"), "..#.#...")
  scope = ScopeBody { ..summer, region: [span(0, 6)], barred: ["hazy"] }
  id = studio.draft(id_of(ann), unsmoothed, scope)
  expect studio.picture(id) == "j......-"
  (studio, ann, id)
}

// The x of each cell in each list that a customer is given.
fn reasons(customer: TestClient, id: Str) -> Text {
  shown = customer.get("/releases/{id}/gaps")
  ["available", "dates", "cloudy", "unavailable"]
    .map(name => "{name} {columns_at(shown, name)}")
    .join(", ")
}

test "a release's gaps are refused just as the release is" with scenarios {
  with_server(() => {
    (studio, ann, id) = with_gaps()
    expect ann.get("/releases/{id}/gaps").status() == 404
    expect studio.release(id).status() == 200
    for (caller, wanted, status) in [
      (sign_up("bob"), id, 404),
      (studio.editor, id, 404),
      (ann, "nope", 404),
      (anonymous(), id, 401),
    ] {
      refusal = caller.get("/releases/{wanted}/gaps")
      expect refusal.status() == status and refusal.body == caller.get("/releases/{wanted}").body
    }
  })
}

test "a customer gets four lists of areas, and an analyst still gets six" with scenarios {
  with_server(() => {
    (studio, ann, id) = with_gaps()
    expect studio.release(id).status() == 200
    expect ann.get("/releases/{id}/gaps").body
      == json.object()
        .put("available", List<Area>())
        .put("dates", [span(1, 1)])
        .put("cloudy", [span(2, 3)])
        .put("unavailable", [span(4, 6)])
        .finish()

    full = studio.gaps(id)
    expect full.json_at("dates") == json.encode([pin("sep", 1)])
    expect columns_at(full, "barred") == [2, 4] and columns_at(full, "cloudy") == [3]
    expect columns_at(full, "uncovered") == [5, 6]
    expect full.json_at("available") == "[]" and full.json_at("exclusive") == "[]"
  })
}

test "a customer's reasons follow new imagery, withdrawals and repairs" with scenarios {
  with_server(() => {
    (studio, ann, id) = with_gaps()
    expect studio.release(id).status() == 200
    released = ann.get("/releases/{id}")
    studio.add("late", in_2026("07-15"), "......##")
    expect reasons(ann, id) == "available [6], dates [1], cloudy [2, 3], unavailable [4, 5]"
    expect ann.get("/releases/{id}").body == released.body
    expect released.int_at("gap_cells") == 6

    _ = studio.withdraw("sep", 0)
    expect reasons(ann, id) == "available [6], dates [], cloudy [1, 2, 3], unavailable [4, 5]"

    _ = studio.withdraw("june", 0)
    of_original = "available [6], dates [], cloudy [3], unavailable [1, 2, 4, 5]"
    expect reasons(ann, id) == of_original

    repair = studio.repair_of(id)
    expect ann.get("/releases/{repair}/gaps").status() == 404
    expect studio.release(repair).status() == 200
    of_repair = "available [6], dates [], cloudy [3], unavailable [0, 1, 2, 4, 5]"
    expect reasons(ann, repair) == of_repair

    kill()
    start([])
    expect reasons(ann, id) == of_original and reasons(ann, repair) == of_repair

    whole = studio.publish(id_of(ann), unsmoothed, ScopeBody { region: [span(6, 7)] })
    expect reasons(ann, whole) == "available [], dates [], cloudy [], unavailable []"
  })
}

test "a customer's reasons count their own exclusive scene, and another's once its period ends"
    with scenarios {
  with_server(() => {
    (studio, ann) = (open_studio(6, 1), sign_up("ann"))
    id = studio.publish(id_of(ann), unsmoothed, summer)
    studio.add("wet", in_2026("07-01"), "~.....")
    studio.add("bobs", in_2026("07-01"), "##~...", Exclusivity {
      customer: id_of(sign_up("bob")),
      until: midnight,
    })

    studio.add("anns", in_2026("07-01"), "...#~.", Exclusivity {
      customer: id_of(ann),
      until: midnight,
    })

    expect reasons(ann, id) == "available [3], dates [], cloudy [0, 4], unavailable [1, 2, 5]"
    move_clock(24h)
    expect reasons(ann, id) == "available [0, 1, 3], dates [], cloudy [2, 4], unavailable [5]"
  })
}

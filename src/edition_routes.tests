import tasks
import server/scenarios
import ./bodies { SettingsBody, pin, unsmoothed }
import ./clients { id_of, logged_in, sign_up, with_server }
import ./drawing { days_ago }
import ./studio { open_studio, picture_in }

test "a draft names a scene for each cell, and lists its gaps" with scenarios {
  with_server(() => {
    (studio, ann) = (open_studio(4, 2), id_of(sign_up("ann")))
    studio.add("x", days_ago(500), "#... ....")
    studio.add("a", days_ago(90), "###~ ###.")
    studio.add("b", days_ago(1), ".#~~ .##.")
    drafted = studio.try_draft(ann, unsmoothed)
    expect drafted.status() == 201 and drafted.int_at("gap_cells") == 2

    shown = studio.show(drafted.text_at("id"))
    expect shown.json_at("plan.rows") == "[[0,1,0,null],[0,1,1,null]]"
    expect shown.json_at("plan.gaps") == `[{"x":3,"y":0,"width":1,"height":2}]`
    expect picture_in(shown) == "aba. abb." and not shown.contains(`"name":"x"`)
    expect studio.try_draft("nobody").status() == 400
  })
}

test "a draft honors its pins, or says which it can't" with scenarios {
  with_server(() => {
    (studio, ann) = (open_studio(4, 1), id_of(sign_up("ann")))
    studio.add("a", days_ago(1), "####")
    studio.add("b", days_ago(90), "##~.")
    id = studio.draft(ann, pins: [pin("b", 0)])
    expect studio.picture(id) == "baaa"
    expect studio.show(id).text_at("pins.0.scene") == "b"

    cloudy = studio.try_draft(ann, pins: [pin("b", 2)])
    expect cloudy.text_at("error") == "unusable_pin" and cloudy.contains("(2, 0)")
    expect studio.try_draft(ann, pins: [pin("b", 4)]).status() == 400
    expect studio.try_draft(ann, pins: [pin("c", 0)]).status() == 400
  })
}

test "a draft changes only when it's drafted again, and can be discarded" with scenarios {
  with_server(() => {
    (studio, ann) = (open_studio(5, 1), id_of(sign_up("ann")))
    studio.add("a", days_ago(90), "#####")
    id = studio.draft(ann)
    studio.add("b", days_ago(1), "#####")
    expect studio.picture(id) == "aaaaa"

    expect studio.redraft(id, 1, pins: [pin("a", 4)]).int_at("revision") == 2
    expect studio.redraft(id, 1).text_at("error") == "wrong_revision"
    expect studio.picture(id) == "bbbba"
    expect studio.editions().text_at("items.0.id") == id

    expect studio.analyst.delete("/editions/{id}").status() == 403
    expect studio.editor.delete("/editions/{id}").status() == 204
    expect studio.editions().int_at("items.size") == 0
  })
}

test "settings have limits, and one that's left out goes back to its default" with scenarios {
  with_server(() => {
    (studio, ann) = (open_studio(1, 1), id_of(sign_up("ann")))
    extremes = SettingsBody {
      age_weight: 10_000,
      cloud_weight: 0,
      seam_weight: 0,
      min_patch: 1_000,
    }

    drafted = studio.try_draft(ann, extremes)
    expect drafted.status() == 201

    id = drafted.text_at("id")
    for settings in [
      SettingsBody { seam_weight: 10_001 },
      SettingsBody { age_weight: -1 },
      SettingsBody { min_patch: 0 },
      SettingsBody { min_patch: 1_001 },
    ] {
      expect studio.redraft(id, 1, settings).status() == 400
    }

    expect studio.redraft(id, 1, SettingsBody { age_weight: 5 }).status() == 200
    expect studio.show(id).json_at("settings")
      == `{"age_weight":5,"cloud_weight":1,"seam_weight":20,"min_patch":4}`
  })
}

test "editions are listed by when they were asked for, and a repair by its withdrawal"
    with scenarios {
  with_server(() => {
    (studio, ann) = (open_studio(1, 1), id_of(sign_up("ann")))
    studio.add("a", days_ago(90), "#")
    released = studio.publish(ann)
    before = studio.draft(ann)
    _ = studio.withdraw("a", 0)
    after = studio.draft(ann)
    repair = studio.repair_of(released)

    path = "/mosaics/{studio.mosaic}/editions"
    first = studio.analyst.get("{path}?limit=3")
    second = studio.analyst.get("{path}?limit=3&from={first.text_at("next")}")
    expect ids_in(first) == [released, before, repair]
    expect ids_in(second) == [after] and second.json_at("next") == "null"
    for (limit, status) in [(0, 400), (200, 200), (201, 400)] {
      expect studio.analyst.get("{path}?limit={limit}").status() == status
    }
  })
}

fn ids_in(page: scenarios.Reply) -> List<Text> {
  List.filled_by(page.int_at("items.size"), at => page.text_at("items.{at}.id"))
}

test "a repeated request gets its first response, though the revision has moved on" with scenarios {
  with_server(() => {
    var studio = open_studio(5, 1)
    id = studio.draft(id_of(sign_up("ann")))
    studio.editor = studio.editor.with_header("idempotency-key", "k")
    for _ in 0..2 { expect studio.redraft(id, 1).int_at("revision") == 2 }
  })
}

test "when two editors pin one revision at once, one wins and the other is told" with scenarios {
  with_server(() => {
    studio = open_studio(5, 1)
    studio.add("a", days_ago(1), "#####")
    studio.add("b", days_ago(90), "#####")
    id = studio.draft(id_of(sign_up("ann")))
    statuses = simulate(only: [], () => {
      tasks.map_index(2, i => studio.redraft(id, 1, pins: [pin("b", i * 4)]).status())
    })

    expect statuses.sorted() == [200, 409]
    expect studio.picture(id) == if statuses[0] == 200 { "baaaa" } else { "aaaab" }
  })
}

test "a redraft that races with its editor's demotion is saved or refused, but breaks no rule"
    with scenarios {
  with_server(() => {
    (studio, root) = (open_studio(5, 1), logged_in("root"))
    studio.add("a", days_ago(1), "#####")
    studio.add("b", days_ago(90), "#####")
    (id, editor) = (studio.draft(id_of(sign_up("ann"))), id_of(studio.editor))
    (redrafted, _) = simulate(only: [], () => {
      tasks.all(
        () => studio.redraft(id, 1, pins: [pin("b", 0)]),
        () => root.put("/members/{editor}/role", `{"role":"analyst"}`),
      )
    })

    if redrafted.status() == 200 {
      expect studio.picture(id) == "baaaa"
    } else {
      expect redrafted.status() == 403 and studio.picture(id) == "aaaaa"
    }
  })
}

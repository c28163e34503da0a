// Withdrawals and their repairs, as callers see them.
import json
import tasks
import server/scenarios { TestClient }
import ./bodies { SettingsBody, pin }
import ./clients { id_of, sign_up, with_server }
import ./drawing { days_ago, in_2026, today }
import ./scene { Exclusivity }
import ./studio { Studio, open_studio, picture_in }

test "a withdrawn scene says why, and is left out of new drafts and pins" with scenarios {
  with_server(() => {
    (studio, ann) = (open_studio(4, 1), id_of(sign_up("ann")))
    studio.add("a", days_ago(1), "####")
    expect studio.withdraw("a", -1).status() == 400 and studio.withdraw("b", 0).status() == 404
    expect studio.withdraw("a", 0).status() == 202
    expect studio.withdraw("a", 5).text_at("error") == "withdrawn"
    expect studio.analyst.get("{studio.scenes()}/a").json_at("withdrawal")
      == `{"reason":"striped","margin":0}`

    expect studio.picture(studio.draft(ann)) == "...."
    expect studio.try_draft(ann, pins: [pin("a", 0)]).text_at("error") == "unusable_pin"
  })
}

test "a draft is repaired where it is, and says which pins it dropped" with scenarios {
  with_server(() => {
    (studio, ann) = (open_studio(8, 1), id_of(sign_up("ann")))
    studio.add("a", days_ago(90), "#######~")
    untouched = studio.draft(ann)
    studio.add("b", days_ago(50), "......##")
    id = studio.draft(ann, pins: [pin("b", 6)])
    studio.add("c", days_ago(1), "#######.")
    expect studio.picture(id) == "aaaaaabb"

    expect studio.withdraw("b", 3).json_at("repairing") == "[\"{id}\"]"
    expect studio.release(id).status() == 409
    studio.wait_for_repairs()
    expect studio.picture(id) == "aaacccc." and studio.picture(untouched) == "aaaaaaa."

    shown = studio.show(id)
    expect shown.json_at("pins") == "[]" and shown.text_at("dropped_pins.0.scene") == "b"
    expect studio.release(id, 2).status() == 200
  })
}

test "a withdrawal has limits, and only a repeat with its key gets the same reply" with scenarios {
  with_server(() => {
    studio = open_studio(1, 1)
    studio.add("a", days_ago(90), "#")
    id = studio.draft(id_of(sign_up("ann")))
    expect studio.withdraw("a", 0, "").status() == 400
    expect studio.withdraw("a", 0, "x".repeat(2_001)).status() == 400
    expect studio.withdraw("a", 512).status() == 400

    longest = "x".repeat(2_000)
    keyed = Studio { ..studio, analyst: studio.analyst.with_header("idempotency-key", "k") }
    first = keyed.withdraw("a", 511, longest)
    expect first.status() == 202 and first.json_at("repairing") == json.encode([id])

    studio.wait_for_repairs()
    repeat = keyed.withdraw("a", 511, longest)
    expect repeat.status() == 202 and repeat.body == first.body
    unkeyed = studio.withdraw("a", 511, longest)
    expect unkeyed.status() == 409 and unkeyed.text_at("error") == "withdrawn"
    expect studio.show(id).int_at("revision") == 2
  })
}

test "dropped pins add up, until an editor plans the draft again" with scenarios {
  with_server(() => {
    (studio, ann) = (open_studio(3, 1), id_of(sign_up("ann")))
    for name in ["a", "b", "c"] { studio.add(name, in_2026("01-01"), "###") }
    pins = [pin("a", 0), pin("b", 1), pin("c", 2)]
    id = studio.draft(ann, pins: pins)
    for name in ["b", "a"] {
      _ = studio.withdraw(name, 0)
      studio.wait_for_repairs()
    }

    shown = studio.show(id)
    expect shown.int_at("revision") == 3 and picture_in(shown) == "ccc"
    expect shown.json_at("pins") == json.encode([pins[2]])
    expect shown.json_at("dropped_pins") == json.encode([pins[1], pins[0]])

    expect studio.redraft(id, 3).status() == 200
    expect studio.show(id).json_at("dropped_pins") == "[]"
  })
}

// Releases "bbaaaaaacc." to a customer, and then registers a better scene for all but its last two
// cells.
pub fn release_strip(customer: TestClient) -> (Studio, Text) {
  studio = open_studio(11, 1)
  studio.add("a", days_ago(300), ".########..")
  studio.add("b", days_ago(100), "##.........")
  studio.add("c", days_ago(100), "........##.")
  id = studio.publish(id_of(customer), SettingsBody { min_patch: 1 })
  expect studio.picture(id) == "bbaaaaaacc."
  studio.add("d", days_ago(1), "#########..")
  (studio, id)
}

test "a withdrawal drafts a repair of a released edition, and lists its holes" with scenarios {
  with_server(() => {
    ann = sign_up("ann")
    (studio, id) = release_strip(ann)
    _ = studio.withdraw("c", 1)
    repair = studio.repair_of(id)
    drafted = studio.show(repair)
    expect picture_in(drafted) == "bbaaaaadd.." and drafted.text_at("repairs") == id
    expect drafted.json_at("changes.cells") == `[{"x":7,"y":0,"width":3,"height":1}]`
    expect drafted.json_at("changes.holes") == `[{"x":9,"y":0,"width":1,"height":1}]`
    expect studio.editor.delete("/editions/{repair}").text_at("error") == "is_repair"

    flagged = ann.get("/releases/{id}")
    expect picture_in(flagged) == "bbaaaaaacc." and flagged.json_at("withdrawn_scenes") == `["c"]`
    expect not flagged.contains(repair) and ann.get("/releases/{repair}").status() == 404

    expect studio.release(repair).status() == 200
    expect ann.get("/releases/{id}").text_at("repaired_by") == repair
    expect ann.get("/releases/{repair}").json_at("changes") == drafted.json_at("changes")
  })
}

test "a gap is filled only when its cell is planned, and only by a scene that's there by then"
    with scenarios {
  with_server(() => {
    (studio, ann) = (open_studio(7, 1), id_of(sign_up("ann")))
    studio.add("a", days_ago(9), "...#...")
    id = studio.publish(ann)
    studio.add("b", days_ago(1), "####...")
    _ = studio.withdraw("a", 1)
    repair = studio.repair_of(id)

    studio.add("c", days_ago(1), "....###")
    expect studio.picture(repair) == "..bb..."
    expect studio.redraft(repair, 1).status() == 200
    expect studio.picture(repair) == "..bbc.."
  })
}

test "a second withdrawal extends an open repair, or repairs a released one" with scenarios {
  is_released = each(false, true)
  with_server(() => {
    (studio, id) = release_strip(sign_up("ann"))
    _ = studio.withdraw("c", 1)
    first = studio.repair_of(id)
    if is_released { _ = studio.release(first) }

    expect studio.withdraw("b", 0).json_at("repairing") == "[\"{first}\"]"
    studio.wait_for_repairs()
    expect studio.picture(if is_released { studio.repair_of(first) } else { first })
      == "ddaaaaadd.."
    expect studio.editions().int_at("items.size") == if is_released { 3 } else { 2 }
  })
}

test "an editor can pin a repair only within its margin" with scenarios {
  with_server(() => {
    (studio, id) = release_strip(sign_up("ann"))
    _ = studio.withdraw("c", 1)
    repair = studio.repair_of(id)
    expect studio.redraft(repair, 1, pins: [pin("d", 6)]).text_at("error") == "outside_repair"
    expect studio.redraft(repair, 1, pins: [pin("a", 7)]).status() == 200
    expect studio.picture(repair) == "bbaaaaaaa.."
  })
}

// The ways in which a repair comes to be planned.
type Occasion = draft | release | open_repair | editors_redraft

test "a repair uses an exclusive scene for its own customer, and does without it for another"
    with scenarios {
  occasion = each(Occasion.all)
  with_server(() => {
    (studio, ann, bo) = (open_studio(4, 1), id_of(sign_up("ann")), id_of(sign_up("bo")))
    studio.add("a", days_ago(90), "###.")
    studio.add("b", days_ago(9), "..##")
    ids = [ann, bo].map(customer => studio.draft(customer, pins: [pin("b", 2)]))
    if occasion is not :draft {
      for id in ids { expect studio.release(id).status() == 200 }
    }

    if occasion is :open_repair { studio.add("c", days_ago(5), "..##") }
    if occasion is :open_repair | :editors_redraft { _ = studio.withdraw("b", 0) }
    studio.wait_for_repairs()

    studio.add("x", days_ago(1), "####", Exclusivity {
      customer: bo,
      until: today.start_of_day() + 24h,
    })

    if occasion is :editors_redraft {
      for id in ids {
        expect studio.redraft(studio.repair_of(id), 1).status() == 200
      }
    } else {
      expect studio.withdraw(if occasion is :open_repair { "c" } else { "b" }, 0).status() == 202
      studio.wait_for_repairs()
    }

    repairs = ids.map(id => if occasion is :draft { copy id } else { studio.repair_of(id) })
    expect repairs.map(id => studio.picture(id)) == ["aaa.", "aaxx"]
    for id in repairs {
      expect studio.release(id, if occasion is :release { 1 } else { 2 }).status() == 200
    }
  })
}

test "a repair may use another customer's scene once its period has ended" with scenarios {
  with_server(() => {
    (studio, ann, bo) = (open_studio(4, 1), id_of(sign_up("ann")), id_of(sign_up("bo")))
    studio.add("a", days_ago(90), "##..")
    studio.add("b", days_ago(9), "..##")
    studio.add("x", days_ago(1), "####", Exclusivity {
      customer: bo,
      until: today.start_of_day() + 24h,
    })

    id = studio.publish(ann)
    expect studio.picture(id) == "aabb"

    scenarios.move_clock(24h)
    _ = studio.withdraw("b", 0)
    expect studio.picture(studio.repair_of(id)) == "aaxx"
  })
}

test "a repair that has long been failing is drafted soon after a withdrawal clears its way"
    with scenarios {
  with_server(() => {
    (studio, ann, bo) = (open_studio(4, 1), id_of(sign_up("ann")), id_of(sign_up("bo")))
    studio.add("a", days_ago(90), "####")
    studio.add("b", days_ago(1), "##..")
    studio.add("x", days_ago(1), "..##", Exclusivity {
      customer: bo,
      until: today.start_of_day() + 24h,
    })

    scenarios.move_clock(24h)
    id = studio.draft(ann)

    // The draft can't be saved with x in it now.
    scenarios.move_clock(-24h)
    _ = studio.withdraw("b", 0)
    scenarios.wait(20m)
    expect studio.picture(id) == "bbxx"

    _ = studio.withdraw("x", 0)
    studio.wait_for_repairs()
    expect studio.picture(id) == "aaaa"
  })
}

test "withdrawals at the same time lead to one repair, which has neither scene" with scenarios {
  set_time_limit(2m)
  with_server(() => {
    (studio, id) = release_strip(sign_up("ann"))
    simulate(only: [], () => {
      statuses =
        tasks.map_index(2, i => studio.withdraw(if i == 0 { "b" } else { "c" }, 0).status())
      expect statuses == [202, 202]
      studio.wait_for_repairs()
    })

    expect studio.picture(studio.repair_of(id)) == "ddaaaaaad.."
    expect studio.editions().int_at("items.size") == 2
  })
}

test "a draft and a release that race with a withdrawal are refused or repaired" with scenarios {
  set_time_limit(2m)
  with_server(() => {
    (studio, ann) = (open_studio(4, 1), id_of(sign_up("ann")))
    studio.add("a", days_ago(90), "####")
    studio.add("b", days_ago(1), "####")
    id = studio.draft(ann)
    (drafted, released, _) = simulate(only: [], () => {
      tasks.all(
        () => studio.try_draft(ann),
        () => studio.release(id),
        () => studio.withdraw("b", 0),
      )
    })

    studio.wait_for_repairs()
    if drafted.status() == 201 {
      expect studio.picture(drafted.text_at("id")) == "aaaa"
    } else {
      expect drafted.text_at("error") == "stale_plan"
    }

    expect released.status() is 200 | 409
    expect studio.picture(if released.status() == 200 { studio.repair_of(id) } else { id })
      == "aaaa"
  })
}

// This runs many times, with a crash, a power loss, a full disk or a failed sync at each write.
test "whatever fails, an acknowledged withdrawal is kept and gets one repair" with scenarios {
  set_time_limit(5m)
  with_server(() => {
    (studio, id) = release_strip(sign_up("ann"))
    reply = simulate(() => {
      first = studio.withdraw("c", 1)
      scenarios.wait(2s)
      first
    })

    retry = studio.withdraw("c", 1)
    if reply.end is :status(202) or retry.status() != 202 {
      expect retry.text_at("error") == "withdrawn"
    }

    expect studio.picture(studio.repair_of(id)) == "bbaaaaadd.."
    expect studio.editions().int_at("items.size") == 2
  })
}

import json
import tasks
import server/scenarios { TestClient, kill, start }
import ./bodies { ScopeBody, pin, smooth, span, summer, unsmoothed }
import ./clients { id_of, sign_up, with_server }
import ./drawing { in_2026 }
import ./studio { Studio, columns_at, open_studio, picture_in }

with scenarios

// Returns a studio with a scene from each of three seasons, and a customer.
fn three_seasons() -> (Studio, TestClient) {
  studio = open_studio(8, 1)
  studio.add("june", in_2026("06-01"), "####....")
  studio.add("aug", in_2026("08-31"), "..###~#.")
  studio.add("dec", in_2026("12-01"), "########")
  (studio, sign_up("ann"))
}

// Summer, for x 0 to 5.
const west_in_summer = ScopeBody { ..summer, region: [span(0, 3), span(2, 5)] }

test "an edition with no scope is the whole grid, from scenes of any date" {
  with_server(() => {
    (studio, ann) = three_seasons()
    shown = studio.show(studio.draft(id_of(ann), unsmoothed))
    expect picture_in(shown) == "dddddddd"
    expect shown.json_at("scope") == `{}` and shown.json_at("plan.outside") == "[]"
  })
}

test "an edition keeps to its dates, both included, and does without its barred scenes" {
  with_server(() => {
    (studio, ann) = three_seasons()
    for (scope, wanted) in [
      (summer, "jjaaa.a."),
      (ScopeBody { ..summer, from: "2026-06-02" }, "..aaa.a."),
      (ScopeBody { ..summer, from: "2026-08-31" }, "..aaa.a."),
      (ScopeBody { ..summer, barred: ["aug"] }, "jjjj...."),
    ] {
      shown = studio.show(studio.draft(id_of(ann), unsmoothed, scope))
      expect picture_in(shown) == wanted and shown.json_at("scope") == json.encode(scope)
    }
  })
}

test "cells outside the region are listed, and aren't gaps" {
  with_server(() => {
    (studio, ann) = three_seasons()
    drafted = studio.try_draft(id_of(ann), unsmoothed, west_in_summer)
    expect drafted.int_at("gap_cells") == 1

    shown = studio.show(drafted.text_at("id"))
    expect picture_in(shown) == "jjaaa.--"
    expect shown.json_at("plan.scenes")
      == `[{"name":"june","taken":"2026-06-01"},{"name":"aug","taken":"2026-08-31"}]`
    expect shown.json_at("scope") == json.encode(west_in_summer)
  })
}

test "a pin may ignore the dates, but not the region or a bar" {
  with_server(() => {
    (studio, ann) = three_seasons()
    id = studio.draft(id_of(ann), smooth, west_in_summer, [pin("dec", 5)])
    expect studio.picture(id) == "jjaaad--"

    barring = ScopeBody { ..west_in_summer, barred: ["dec"] }
    wide = studio.try_draft(id_of(ann), smooth, west_in_summer, [pin("dec", 5, through: 6)])
    barred = studio.try_draft(id_of(ann), smooth, barring, [pin("dec", 5)])
    expect wide.status() == 409 and wide.text_at("error") == "outside_scope"
    expect barred.status() == 409 and barred.text_at("error") == "outside_scope"
    expect wide.contains("(6, 0)") and barred.contains("(5, 0)")
  })
}

const bad_scopes: List<ScopeBody> = [
  ScopeBody { region: [] },
  ScopeBody { region: [span(7, 8)] },
  ScopeBody { region: [span(0, 0), Area { x: 0, y: 1 }] },
  ScopeBody { from: "2026-09-01", to: "2026-08-31" },
  ScopeBody { from: "2026-02-30" },
  ScopeBody { barred: ["nope"] },
  ScopeBody { barred: ["dec", ""] },
]

test "a bad scope gets 400, and saves nothing" {
  with_server(() => {
    (studio, ann) = three_seasons()
    for scope in bad_scopes {
      expect studio.try_draft(id_of(ann), unsmoothed, scope).status() == 400
    }

    expect studio.editions().int_at("items.size") == 0

    id = studio.draft(id_of(ann), unsmoothed, summer)
    for scope in bad_scopes {
      expect studio.redraft(id, 1, unsmoothed, scope).status() == 400
    }

    expect studio.show(id).int_at("revision") == 1
  })
}

test "a customer reads their region and dates, but not which scenes were barred" {
  with_server(() => {
    (studio, ann) = three_seasons()
    ordered = ScopeBody { ..summer, region: [span(0, 1)] }
    id = studio.publish(id_of(ann), unsmoothed, ScopeBody { ..ordered, barred: ["dec"] })
    if each(false, true) {
      kill()
      start([])
    }

    shown = ann.get("/releases/{id}")
    expect picture_in(shown) == "jj------" and shown.int_at("gap_cells") == 0
    expect shown.json_at("scope") == json.encode(ordered) and not shown.contains(`"dec"`)
    expect ann.get("/editions/{id}/gaps").status() == 403
  })
}

test "planning again keeps the scope, unless it gives one that replaces it whole" {
  with_server(() => {
    (studio, ann) = three_seasons()
    id = studio.draft(id_of(ann), unsmoothed, west_in_summer)
    expect studio.redraft(id, 1, unsmoothed).status() == 200
    expect studio.picture(id) == "jjaaa.--"

    expect studio.redraft(id, 2, unsmoothed, ScopeBody { barred: ["dec"] }).status() == 200
    expect studio.picture(id) == "jjaaa.a."

    expect studio.redraft(id, 3, unsmoothed, ScopeBody {}).status() == 200
    expect studio.picture(id) == "dddddddd"
    expect studio.show(id).json_at("scope") == `{}`
  })
}

// The usual bodies have no nulls, and give every area its size, so these are written out.
test "a null counts as left out, an area is one cell by default, and no scene need be barred" {
  with_server(() => {
    (studio, ann) = three_seasons()
    nulls = `{"region":null,"from":null,"barred":[]}`
    body = json.object().put("customer", id_of(ann)).raw("scope", nulls).finish()
    id = studio.editor.post("/mosaics/{studio.mosaic}/editions", body).text_at("id")

    again =
      `{"revision":1,"settings":{},"scope":null,"pins":[{"scene":"june","area":{"x":0,"y":0}}]}`
    expect studio.editor.put("/editions/{id}", again).status() == 200
    expect studio.show(id).json_at("scope") == `{"barred":[]}` and studio.picture(id) == "jddddddd"
  })
}

test "any scene of the mosaic may be barred, even a withdrawn one" {
  with_server(() => {
    (studio, ann) = three_seasons()
    _ = studio.withdraw("aug", 0)
    id = studio.draft(id_of(ann), unsmoothed, ScopeBody { barred: ["aug", "dec"] })
    expect studio.picture(id) == "jjjj...."
  })
}

test "a repair chooses within its edition's scope, even if that leaves holes" {
  with_server(() => {
    (studio, ann) = three_seasons()
    unaffected = ScopeBody { ..summer, region: [span(0, 1)], barred: ["dec"] }
    _ = studio.publish(id_of(ann), unsmoothed, unaffected)
    id = studio.publish(id_of(ann), unsmoothed, west_in_summer)
    expect studio.withdraw("aug", 2).json_at("repairing") == json.encode([id])

    repair = studio.repair_of(id)
    shown = studio.show(repair)
    expect picture_in(shown) == "jjjj..--"
    expect shown.json_at("scope") == studio.show(id).json_at("scope")
    expect columns_at(shown, "changes.cells") == [2, 3, 4]
    expect columns_at(shown, "changes.holes") == [4]

    widened = studio.redraft(repair, 1, unsmoothed, ScopeBody {})
    expect widened.status() == 409 and widened.text_at("error") == "scope_fixed"
    reworded = ScopeBody { ..summer, region: [span(0, 5)] }
    expect studio.redraft(repair, 1, unsmoothed, reworded, [pin("dec", 4, through: 5)]).status()
      == 200
    expect studio.picture(repair) == "jjjjdd--"
  })
}

test "a repair's scope may be reworded, but not changed in any part" {
  with_server(() => {
    (studio, ann) = three_seasons()
    scope = ScopeBody { ..summer, barred: ["dec", "june"] }
    id = studio.publish(id_of(ann), unsmoothed, scope)
    _ = studio.withdraw("aug", 0)
    repair = studio.repair_of(id)

    for other in [
      ScopeBody { ..scope, region: [span(0, 6)] },
      ScopeBody { ..scope, from: "2026-05-31" },
      ScopeBody { ..scope, to: none },
      ScopeBody { ..scope, barred: ["dec"] },
      ScopeBody { ..scope, barred: ["dec", "june", "aug"] },
    ] {
      expect studio.redraft(repair, 1, unsmoothed, other).text_at("error") == "scope_fixed"
    }

    same = ScopeBody { ..summer, region: [span(4, 7), span(0, 4)], barred: ["june", "dec", "june"] }
    expect studio.redraft(repair, 1, unsmoothed, same).status() == 200
    expect studio.show(repair).json_at("scope") == json.encode(same)
    expect studio.release(repair, 2).status() == 200
  })
}

test "a draft that's repaired where it is keeps its scope, and can still be given another" {
  with_server(() => {
    (studio, ann) = three_seasons()
    id = studio.draft(id_of(ann), unsmoothed, west_in_summer)
    _ = studio.withdraw("aug", 2)
    studio.wait_for_repairs()
    expect studio.picture(id) == "jjjj..--"

    expect studio.redraft(id, 2, unsmoothed, ScopeBody {}).status() == 200
    expect studio.picture(id) == "dddddddd"
  })
}

test "a strait makes no seam and joins no patch, but a margin counts across it" {
  with_server(() => {
    (studio, ann) = (open_studio(5, 1), id_of(sign_up("ann")))
    studio.add("old", in_2026("06-01"), "#####")
    studio.add("east", in_2026("07-01"), "...##")
    expect studio.picture(studio.draft(ann, smooth)) == "ooooo"
    id = studio.publish(ann, smooth, ScopeBody { region: [span(0, 1), span(3, 4)] })
    expect studio.picture(id) == "oo-ee"

    studio.add("west", in_2026("08-01"), "##...")
    _ = studio.withdraw("east", 3)
    repair = studio.show(studio.repair_of(id))
    expect picture_in(repair) == "ww-oo" and repair.json_at("changes.holes") == "[]"
  })
}

test "a repair keeps a scene from outside the dates where it's pinned, or beyond its margins" {
  with_server(() => {
    (studio, ann) = three_seasons()
    id = studio.publish(id_of(ann), unsmoothed, summer, [pin("dec", 5, through: 7)])
    studio.add("mid", in_2026("07-01"), "..###...")
    _ = studio.withdraw("aug", 1)
    first = studio.repair_of(id)
    expect studio.picture(first) == "jjmmmddd"

    expect studio.redraft(first, 1, unsmoothed).status() == 200
    expect studio.picture(first) == "jjmmm.dd"
    expect studio.release(first, 2).status() == 200

    // The next margin reaches one more of the cells that are no longer pinned.
    _ = studio.withdraw("mid", 2)
    second = studio.repair_of(first)
    expect studio.picture(second) == "jjjj...d"
    expect studio.release(second).status() == 200
  })
}

test "when two editors plan one revision at once, the winner's scope comes with its plan" {
  with_server(() => {
    (studio, ann) = three_seasons()
    id = studio.draft(id_of(ann), unsmoothed, summer)
    scopes = [ScopeBody { barred: ["dec"] }, ScopeBody { region: [span(0, 1)] }]
    statuses = simulate(only: [], () => {
      tasks.map_index(2, i => studio.redraft(id, 1, scope: scopes[i]).status())
    })

    expect statuses.sorted() == [200, 409]
    winner = if statuses[0] == 200 { 0 } else { 1 }
    expect studio.show(id).json_at("scope") == json.encode(scopes[winner])
    expect studio.picture(id) == ["jjaaa.a.", "dd------"][winner]
  })
}

import tasks
import server/scenarios { kill, start }
import ./clients { columns_at, id_of, picture_in, with_server }
import ./drawing { in_2026 }
import ./orders {
  Shop, no_pins, open_shop, pinning, plain, region, scope_of, smooth, span, summer, three_seasons,
}

with scenarios

// Summer, for x 0 to 5.
fn west_in_summer() -> Text { "{region([span(0, 3), span(2, 5)])},{summer}" }

test "an edition with no scope is the whole grid, from scenes of any date" {
  with_server(() => {
    shop = three_seasons()
    shown = shop.studio.show(shop.studio.draft(id_of(shop.ann), plain))
    expect picture_in(shown) == "dddddddd"
    expect shown.json_at("scope") == `{}` and shown.json_at("plan.outside") == "[]"
  })
}

test "an edition keeps to its dates, both included, and does without its barred scenes" {
  with_server(() => {
    shop = three_seasons()
    expect shop.studio.picture(shop.order(summer)) == "jjaaa.a."
    expect shop.studio.picture(shop.order(`"from":"2026-06-02","to":"2026-08-31"`)) == "..aaa.a."
    expect shop.studio.picture(shop.order(`"from":"2026-08-31","to":"2026-08-31"`)) == "..aaa.a."

    barring = summer + `,"barred":["aug"]`
    shown = shop.studio.show(shop.order(barring))
    expect picture_in(shown) == "jjjj...."
    expect shown.json_at("scope") == "\{{barring}}"
  })
}

test "cells outside the region are listed, and aren't gaps" {
  with_server(() => {
    shop = three_seasons()
    drafted = shop.try_order(west_in_summer())
    expect drafted.int_at("gap_cells") == 1

    shown = shop.studio.show(drafted.text_at("id"))
    expect picture_in(shown) == "jjaaa.--"
    expect shown.json_at("plan.scenes")
      == `[{"name":"june","taken":"2026-06-01"},{"name":"aug","taken":"2026-08-31"}]`
    expect shown.json_at("scope") == "\{{west_in_summer()}}"
  })
}

test "a pin may ignore the dates, but not the region or a bar" {
  with_server(() => {
    shop = three_seasons()
    (at_5, at_5_and_6) = (pinning("dec", span(5, 5)), pinning("dec", span(5, 6)))
    expect shop.studio.picture(shop.order(west_in_summer(), "{smooth},{at_5}")) == "jjaaad--"

    wide = shop.try_order(west_in_summer(), "{smooth},{at_5_and_6}")
    barred = shop.try_order(west_in_summer() + `,"barred":["dec"]`, "{smooth},{at_5}")
    expect wide.status() == 409 and wide.text_at("error") == "outside_scope"
    expect barred.status() == 409 and barred.text_at("error") == "outside_scope"
    expect wide.contains("(6, 0)") and barred.contains("(5, 0)")
  })
}

const bad_scopes: List<Text> = [
  `"region":[]`,
  `"region":[{"x":7,"y":0,"width":2}]`,
  `"region":[{"x":0,"y":0},{"x":0,"y":1}]`,
  `"from":"2026-09-01","to":"2026-08-31"`,
  `"from":"2026-02-30"`,
  `"barred":["nope"]`,
  `"barred":["dec",""]`,
]

test "a bad scope gets 400, and saves nothing" {
  with_server(() => {
    shop = three_seasons()
    for scope in bad_scopes { expect shop.try_order(scope).status() == 400 }
    expect shop.studio.editions().int_at("items.size") == 0

    id = shop.order(summer)
    for scope in bad_scopes {
      expect shop.replan(id, "{no_pins},{scope_of(scope)}").status() == 400
    }

    expect shop.studio.show(id).int_at("revision") == 1
  })
}

test "a customer reads their region and dates, but not which scenes were barred" {
  with_server(() => {
    shop = three_seasons()
    ordered = "{region([span(0, 1)])},{summer}"
    id = shop.order(ordered + `,"barred":["dec"]`)
    expect shop.studio.release(id).status() == 200
    if each(false, true) {
      kill()
      start([])
    }

    shown = shop.ann.get("/releases/{id}")
    expect picture_in(shown) == "jj------" and shown.int_at("gap_cells") == 0
    expect shown.json_at("scope") == "\{{ordered}}" and not shown.contains(`"dec"`)
    expect shop.ann.get("/editions/{id}/gaps").status() == 403
  })
}

test "planning again keeps the scope, unless it gives one that replaces it whole" {
  with_server(() => {
    shop = three_seasons()
    id = shop.order(west_in_summer())
    expect shop.replan(id, no_pins).status() == 200
    expect shop.studio.picture(id) == "jjaaa.--"

    expect shop.replan(id, no_pins + `,"scope":{"barred":["dec"]}`).status() == 200
    expect shop.studio.picture(id) == "jjaaa.a."

    expect shop.replan(id, no_pins + `,"scope":{}`).status() == 200
    expect shop.studio.picture(id) == "dddddddd"
    expect shop.studio.show(id).json_at("scope") == `{}`
  })
}

test "a null counts as left out, and any scene of the mosaic may be barred, or none" {
  with_server(() => {
    shop = three_seasons()
    id = shop.order(`"region":null,"from":null,"barred":[]`)
    expect shop.replan(id, no_pins + `,"scope":null`).status() == 200
    expect shop.studio.show(id).json_at("scope") == `{"barred":[]}`

    _ = shop.studio.withdraw("aug", 0)
    expect shop.studio.picture(shop.order(`"barred":["aug","dec"]`)) == "jjjj...."
  })
}

fn Shop.publish(self, scope: Str, fields: Str = plain) -> Text {
  id = @order(scope, fields)
  expect @studio.release(id).status() == 200
  id
}

test "a repair chooses within its edition's scope, even if that leaves holes" {
  with_server(() => {
    shop = three_seasons()
    _ = shop.publish("{region([span(0, 1)])},{summer}" + `,"barred":["dec"]`)
    id = shop.publish(west_in_summer())
    expect shop.studio.withdraw("aug", 2).json_at("repairing") == "[\"{id}\"]"

    repair = shop.studio.repair_of(id)
    shown = shop.studio.show(repair)
    expect picture_in(shown) == "jjjj..--"
    expect shown.json_at("scope") == shop.studio.show(id).json_at("scope")
    expect columns_at(shown, "changes.cells") == [2, 3, 4]
      and columns_at(shown, "changes.holes") == [4]

    widened = shop.replan(repair, no_pins + `,"scope":{}`)
    expect widened.status() == 409 and widened.text_at("error") == "scope_fixed"
    reworded = scope_of("{region([span(0, 5)])},{summer}")
    expect shop.replan(repair, "{reworded},{pinning("dec", span(4, 5))}").status() == 200
    expect shop.studio.picture(repair) == "jjjjdd--"
  })
}

test "a repair's scope may be reworded, but not changed in any part" {
  with_server(() => {
    shop = three_seasons()
    bars = `"barred":["dec","june"]`
    id = shop.publish("{summer},{bars}")
    _ = shop.studio.withdraw("aug", 0)
    repair = shop.studio.repair_of(id)

    others: List<Text> = [
      "{region([span(0, 6)])},{summer},{bars}",
      `"from":"2026-05-31","to":"2026-08-31",` + bars,
      `"from":"2026-06-01",` + bars,
      summer + `,"barred":["dec"]`,
      summer + `,"barred":["dec","june","aug"]`,
    ]

    for other in others {
      expect shop.replan(repair, "{no_pins},{scope_of(other)}").text_at("error") == "scope_fixed"
    }

    same = "{region([span(4, 7), span(0, 4)])},{summer}" + `,"barred":["june","dec","june"]`
    expect shop.replan(repair, "{no_pins},{scope_of(same)}").status() == 200
    expect shop.studio.show(repair).json_at("scope") == "\{{same}}"
    expect shop.studio.release(repair, 2).status() == 200
  })
}

test "a draft that's repaired where it is keeps its scope, and can still be given another" {
  with_server(() => {
    shop = three_seasons()
    id = shop.order(west_in_summer())
    _ = shop.studio.withdraw("aug", 2)
    shop.studio.wait_for_repairs()
    expect shop.studio.picture(id) == "jjjj..--"

    expect shop.replan(id, no_pins + `,"scope":{}`).status() == 200
    expect shop.studio.picture(id) == "dddddddd"
  })
}

test "a strait makes no seam and joins no patch, but a margin counts across it" {
  with_server(() => {
    shop = open_shop(5)
    shop.studio.add("old", in_2026("06-01"), "#####")
    shop.studio.add("east", in_2026("07-01"), "...##")
    expect shop.studio.picture(shop.studio.draft(id_of(shop.ann), smooth)) == "ooooo"
    id = shop.publish(region([span(0, 1), span(3, 4)]), smooth)
    expect shop.studio.picture(id) == "oo-ee"

    shop.studio.add("west", in_2026("08-01"), "##...")
    _ = shop.studio.withdraw("east", 3)
    repair = shop.studio.show(shop.studio.repair_of(id))
    expect picture_in(repair) == "ww-oo" and repair.json_at("changes.holes") == "[]"
  })
}

test "a repair keeps a scene from outside the dates where it's pinned, or beyond its margins" {
  with_server(() => {
    shop = three_seasons()
    id = shop.publish(summer, "{plain},{pinning("dec", span(5, 7))}")
    shop.studio.add("mid", in_2026("07-01"), "..###...")
    _ = shop.studio.withdraw("aug", 1)
    first = shop.studio.repair_of(id)
    expect shop.studio.picture(first) == "jjmmmddd"

    expect shop.replan(first, no_pins).status() == 200
    expect shop.studio.picture(first) == "jjmmm.dd"
    expect shop.studio.release(first, 2).status() == 200

    // The next margin reaches one more of the cells that are no longer pinned.
    _ = shop.studio.withdraw("mid", 2)
    second = shop.studio.repair_of(first)
    expect shop.studio.picture(second) == "jjjj...d"
    expect shop.studio.release(second).status() == 200
  })
}

test "when two editors plan one revision at once, the winner's scope comes with its plan" {
  with_server(() => {
    shop = three_seasons()
    id = shop.order(summer)
    scopes: List<Text> = [`"barred":["dec"]`, region([span(0, 1)])]
    statuses = simulate(only: [], () => {
      tasks.map_index(2, i => {
        shop.studio.redraft(id, 1, "{no_pins},{scope_of(scopes[i])}").status()
      })
    })

    expect statuses.sorted() == [200, 409]
    winner = if statuses[0] == 200 { 0 } else { 1 }
    expect shop.studio.show(id).json_at("scope") == "\{{scopes[winner]}}"
    expect shop.studio.picture(id) == ["jjaaa.a.", "dd------"][winner]
  })
}

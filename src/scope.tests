import tasks
import server/scenarios { kill, start }
import ./clients { id_of, with_server }
import ./orders {
  Shop, cells_at, no_pins, open_shop, pinning, plain, region, row_in, scope_of, smooth, span,
  summer, three_seasons,
}

with scenarios

// Summer, for x 0 to 5.
fn west_in_summer() -> Text { "{region([span(0, 3), span(2, 5)])},{summer}" }

test "an edition with no scope is the whole grid, from scenes of any date" {
  with_server(() => {
    shop = three_seasons()
    shown = shop.show(shop.studio.draft(id_of(shop.ann), plain))
    expect row_in(shown) == "dec dec dec dec dec dec dec dec"
    expect shown.json_at("scope") == `{}` and shown.json_at("plan.outside") == "[]"
  })
}

test "an edition keeps to its dates, both included, and does without its barred scenes" {
  with_server(() => {
    shop = three_seasons()
    expect shop.row(shop.order(summer)) == "june june aug aug aug gap aug gap"
    expect shop.row(shop.order(`"from":"2026-06-02","to":"2026-08-31"`))
      == "gap gap aug aug aug gap aug gap"
    expect shop.row(shop.order(`"from":"2026-08-31","to":"2026-08-31"`))
      == "gap gap aug aug aug gap aug gap"

    barring = summer + `,"barred":["aug"]`
    shown = shop.show(shop.order(barring))
    expect row_in(shown) == "june june june june gap gap gap gap"
    expect shown.json_at("scope") == "\{{barring}}"
  })
}

test "cells outside the region are listed, and aren't gaps" {
  with_server(() => {
    shop = three_seasons()
    drafted = shop.try_order(west_in_summer())
    expect drafted.int_at("gap_cells") == 1

    shown = shop.show(drafted.text_at("id"))
    expect row_in(shown) == "june june aug aug aug gap out out"
    expect shown.json_at("scope") == "\{{west_in_summer()}}"
  })
}

test "a pin may ignore the dates, but not the region or a bar" {
  with_server(() => {
    shop = three_seasons()
    (at_5, at_5_and_6) = (pinning("dec", span(5, 5)), pinning("dec", span(5, 6)))
    expect shop.row(shop.order(west_in_summer(), "{smooth},{at_5}"))
      == "june june aug aug aug dec out out"

    wide = shop.try_order(west_in_summer(), "{smooth},{at_5_and_6}")
    barred = shop.try_order(west_in_summer() + `,"barred":["dec"]`, "{smooth},{at_5}")
    expect wide.status() == 409 and wide.text_at("error") == "outside_scope"
    expect barred.status() == 409 and barred.text_at("error") == "outside_scope"
    expect wide.contains("(6, 0)") and barred.contains("(5, 0)")
  })
}

const bad_scopes: List<Text> = [
  `"region":[]`,
  `"region":[{"x":7,"y":0,"width":2}]`,
  `"region":[{"x":0,"y":0},{"x":0,"y":1}]`,
  `"from":"2026-09-01","to":"2026-08-31"`,
  `"from":"2026-02-30"`,
  `"barred":["nope"]`,
  `"barred":["dec",""]`,
]

test "a bad scope gets 400, and saves nothing" {
  with_server(() => {
    shop = three_seasons()
    for scope in bad_scopes { expect shop.try_order(scope).status() == 400 }
    expect shop.studio.editions().int_at("items.size") == 0

    id = shop.order(summer)
    for scope in bad_scopes {
      expect shop.replan(id, "{no_pins},{scope_of(scope)}").status() == 400
    }

    expect shop.show(id).int_at("revision") == 1
  })
}

test "a customer reads their region and dates, but not which scenes were barred" {
  with_server(() => {
    shop = three_seasons()
    ordered = "{region([span(0, 1)])},{summer}"
    id = shop.order(ordered + `,"barred":["dec"]`)
    expect shop.studio.release(id).status() == 200
    if each(false, true) {
      kill()
      start([])
    }

    shown = shop.ann.get("/releases/{id}")
    expect row_in(shown) == "june june out out out out out out" and shown.int_at("gap_cells") == 0
    expect shown.json_at("scope") == "\{{ordered}}" and not shown.contains(`"dec"`)
    expect shop.ann.get("/editions/{id}/gaps").status() == 403
  })
}

test "planning again keeps the scope, unless it gives one that replaces it whole" {
  with_server(() => {
    shop = three_seasons()
    id = shop.order(west_in_summer())
    expect shop.replan(id, no_pins).status() == 200
    expect shop.row(id) == "june june aug aug aug gap out out"

    expect shop.replan(id, no_pins + `,"scope":{"barred":["dec"]}`).status() == 200
    expect shop.row(id) == "june june aug aug aug gap aug gap"

    expect shop.replan(id, no_pins + `,"scope":{}`).status() == 200
    expect shop.row(id) == "dec dec dec dec dec dec dec dec"
    expect shop.show(id).json_at("scope") == `{}`
  })
}

test "a null counts as left out, and any scene of the mosaic may be barred, or none" {
  with_server(() => {
    shop = three_seasons()
    id = shop.order(`"region":null,"from":null,"barred":[]`)
    expect shop.replan(id, no_pins + `,"scope":null`).status() == 200
    expect shop.show(id).json_at("scope") == `{"barred":[]}`

    _ = shop.studio.withdraw("aug", 0)
    expect shop.row(shop.order(`"barred":["aug","dec"]`)) == "june june june june gap gap gap gap"
  })
}

fn Shop.publish(self, scope: Str, fields: Str = plain) -> Text {
  id = @order(scope, fields)
  expect @studio.release(id).status() == 200
  id
}

test "a repair chooses within its edition's scope, even if that leaves holes" {
  with_server(() => {
    shop = three_seasons()
    _ = shop.publish("{region([span(0, 1)])},{summer}" + `,"barred":["dec"]`)
    id = shop.publish(west_in_summer())
    expect shop.studio.withdraw("aug", 2).json_at("repairing") == "[\"{id}\"]"

    repair = shop.studio.repair_of(id)
    shown = shop.show(repair)
    expect row_in(shown) == "june june june june gap gap out out"
    expect shown.json_at("scope") == shop.show(id).json_at("scope")
    expect cells_at(shown, "changes.cells") == [2, 3, 4] and cells_at(shown, "changes.holes") == [4]

    widened = shop.replan(repair, no_pins + `,"scope":{}`)
    expect widened.status() == 409 and widened.text_at("error") == "scope_fixed"
    reworded = scope_of("{region([span(0, 5)])},{summer}")
    expect shop.replan(repair, "{reworded},{pinning("dec", span(4, 5))}").status() == 200
    expect shop.row(repair) == "june june june june dec dec out out"
  })
}

test "a repair's scope may be reworded, but not changed in any part" {
  with_server(() => {
    shop = three_seasons()
    bars = `"barred":["dec","june"]`
    id = shop.publish("{summer},{bars}")
    _ = shop.studio.withdraw("aug", 0)
    repair = shop.studio.repair_of(id)

    others: List<Text> = [
      "{region([span(0, 6)])},{summer},{bars}",
      `"from":"2026-05-31","to":"2026-08-31",` + bars,
      `"from":"2026-06-01",` + bars,
      summer + `,"barred":["dec"]`,
      summer + `,"barred":["dec","june","aug"]`,
    ]

    for other in others {
      expect shop.replan(repair, "{no_pins},{scope_of(other)}").text_at("error") == "scope_fixed"
    }

    same = "{region([span(4, 7), span(0, 4)])},{summer}" + `,"barred":["june","dec","june"]`
    expect shop.replan(repair, "{no_pins},{scope_of(same)}").status() == 200
    expect shop.show(repair).json_at("scope") == "\{{same}}"
    expect shop.studio.release(repair, 2).status() == 200
  })
}

test "a draft that's repaired where it is keeps its scope, and can still be given another" {
  with_server(() => {
    shop = three_seasons()
    id = shop.order(west_in_summer())
    _ = shop.studio.withdraw("aug", 2)
    shop.studio.wait_for_repairs()
    expect shop.row(id) == "june june june june gap gap out out"

    expect shop.replan(id, no_pins + `,"scope":{}`).status() == 200
    expect shop.row(id) == "dec dec dec dec dec dec dec dec"
  })
}

test "a strait makes no seam and joins no patch, but a margin counts across it" {
  with_server(() => {
    shop = open_shop(5)
    shop.add("old", "06-01", "#####")
    shop.add("east", "07-01", "...##")
    expect shop.row(shop.studio.draft(id_of(shop.ann), smooth)) == "old old old old old"
    id = shop.publish(region([span(0, 1), span(3, 4)]), smooth)
    expect shop.row(id) == "old old out east east"

    shop.add("west", "08-01", "##...")
    _ = shop.studio.withdraw("east", 3)
    repair = shop.show(shop.studio.repair_of(id))
    expect row_in(repair) == "west west out old old" and repair.json_at("changes.holes") == "[]"
  })
}

test "a repair keeps a scene from outside the dates where it's pinned, or beyond its margins" {
  with_server(() => {
    shop = three_seasons()
    id = shop.publish(summer, "{plain},{pinning("dec", span(5, 7))}")
    shop.add("july", "07-01", "..###...")
    _ = shop.studio.withdraw("aug", 1)
    first = shop.studio.repair_of(id)
    expect shop.row(first) == "june june july july july dec dec dec"

    expect shop.replan(first, no_pins).status() == 200
    expect shop.row(first) == "june june july july july gap dec dec"
    expect shop.studio.release(first, 2).status() == 200

    // The next margin reaches one more of the cells that are no longer pinned.
    _ = shop.studio.withdraw("july", 2)
    second = shop.studio.repair_of(first)
    expect shop.row(second) == "june june june june gap gap gap dec"
    expect shop.studio.release(second).status() == 200
  })
}

test "when two editors plan one revision at once, the winner's scope comes with its plan" {
  with_server(() => {
    shop = three_seasons()
    id = shop.order(summer)
    scopes: List<Text> = [`"barred":["dec"]`, region([span(0, 1)])]
    statuses = simulate(only: [], () => {
      tasks.map_index(2, i => {
        shop.studio.redraft(id, 1, "{no_pins},{scope_of(scopes[i])}").status()
      })
    })

    expect statuses.sorted() == [200, 409]
    winner = if statuses[0] == 200 { 0 } else { 1 }
    expect shop.show(id).json_at("scope") == "\{{scopes[winner]}}"
    expect shop.row(id)
      == ["june june aug aug aug gap aug gap", "dec dec out out out out out out"][winner]
  })
}

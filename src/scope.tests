import server/scenarios { kill, start }
import ./clients { id_of, with_server }
import ./orders { pinning, plain, region, row_in, smooth, span, summer, three_seasons }

with scenarios

// Summer, for x 0 to 5.
fn west_in_summer() -> Text { "{region([span(0, 3), span(2, 5)])},{summer}" }

test "an edition with no scope is the whole grid, from scenes of any date" {
  with_server(() => {
    shop = three_seasons()
    shown = shop.show(shop.studio.draft(id_of(shop.ann), plain))
    expect row_in(shown) == "dec dec dec dec dec dec dec dec"
    expect shown.json_at("scope") == `{}` and shown.json_at("plan.outside") == "[]"
  })
}

test "an edition keeps to its dates, both included, and does without its barred scenes" {
  with_server(() => {
    shop = three_seasons()
    expect shop.row(shop.order(summer)) == "june june aug aug aug gap aug gap"
    expect shop.row(shop.order(`"from":"2026-06-02","to":"2026-08-31"`))
      == "gap gap aug aug aug gap aug gap"
    expect shop.row(shop.order(`"from":"2026-08-31","to":"2026-08-31"`))
      == "gap gap aug aug aug gap aug gap"

    barring = summer + `,"barred":["aug"]`
    shown = shop.show(shop.order(barring))
    expect row_in(shown) == "june june june june gap gap gap gap"
    expect shown.json_at("scope") == "\{{barring}}"
  })
}

test "cells outside the region are listed, and aren't gaps" {
  with_server(() => {
    shop = three_seasons()
    drafted = shop.try_order(west_in_summer())
    expect drafted.int_at("gap_cells") == 1

    shown = shop.show(drafted.text_at("id"))
    expect row_in(shown) == "june june aug aug aug gap out out"
    expect shown.json_at("scope") == "\{{west_in_summer()}}"
  })
}

test "a pin may ignore the dates, but not the region or a bar" {
  with_server(() => {
    shop = three_seasons()
    (at_5, at_5_and_6) = (pinning("dec", span(5, 5)), pinning("dec", span(5, 6)))
    expect shop.row(shop.order(west_in_summer(), "{smooth},{at_5}"))
      == "june june aug aug aug dec out out"

    wide = shop.try_order(west_in_summer(), "{smooth},{at_5_and_6}")
    barred = shop.try_order(west_in_summer() + `,"barred":["dec"]`, "{smooth},{at_5}")
    expect wide.status() == 409 and wide.text_at("error") == "outside_scope"
    expect barred.status() == 409 and barred.text_at("error") == "outside_scope"
    expect wide.contains("(6, 0)") and barred.contains("(5, 0)")
  })
}

const bad_scopes: List<Text> = [
  `"region":[]`,
  `"region":[{"x":7,"y":0,"width":2}]`,
  `"region":[{"x":0,"y":0},{"x":0,"y":1}]`,
  `"from":"2026-09-01","to":"2026-08-31"`,
  `"from":"2026-02-30"`,
  `"barred":["nope"]`,
  `"barred":["dec",""]`,
]

test "a bad scope gets 400, and saves nothing" {
  with_server(() => {
    shop = three_seasons()
    for scope in bad_scopes { expect shop.try_order(scope).status() == 400 }
    expect shop.studio.editions().int_at("items.size") == 0
  })
}

test "a customer reads their region and dates, but not which scenes were barred" {
  with_server(() => {
    shop = three_seasons()
    ordered = "{region([span(0, 1)])},{summer}"
    id = shop.order(ordered + `,"barred":["dec"]`)
    expect shop.studio.release(id).status() == 200
    if each(false, true) {
      kill()
      start([])
    }

    shown = shop.ann.get("/releases/{id}")
    expect row_in(shown) == "june june out out out out out out" and shown.int_at("gap_cells") == 0
    expect shown.json_at("scope") == "\{{ordered}}" and not shown.contains(`"dec"`)
  })
}

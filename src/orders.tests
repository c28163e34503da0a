// Helpers for the tests of editions that are made to order, on mosaics of one row. Dates are in
// 2026.
import json
import time
import server/scenarios { Reply, TestClient }
import ./clients { Studio, id_of, open_studio, rows_in, sign_up }
import ./drawing { today }
import ./grid { Area }
import ./scene { Exclusivity }

pub const summer = `"from":"2026-06-01","to":"2026-08-31"`
pub const plain = `"settings":{"seam_weight":0,"min_patch":1}`
pub const smooth = `"settings":{"seam_weight":10000,"min_patch":4}`
pub const no_pins = `"pins":[]`

// The area from one x to another.
pub fn span(first: Int, last: Int) -> Area { Area { x: first, y: 0, width: last - first + 1 } }

pub fn region(areas: [Area]) -> Text { "\"region\":{json.encode(areas)}" }

pub fn scope_of(parts: Str) -> Text { "\"scope\":\{{parts}}" }

pub fn pinning(scene: Str, area: Area) -> Text {
  "\"pins\":[{json.object().put("scene", scene).put("area", area).finish()}]"
}

pub data Shop { studio: Studio, ann: TestClient }

pub fn open_shop(width: Int) -> Shop { Shop { studio: open_studio(width, 1), ann: sign_up("ann") } }

pub fn Shop.add(self, name: Str, day: Str, picture: Str, exclusive: Exclusivity? = none) {
  taken = time.Date.parse("2026-{day}") else panic("that's a date")
  @studio.add(name, time.days_between(taken, today), picture, exclusive)
}

pub fn three_seasons() -> Shop {
  shop = open_shop(8)
  shop.add("june", "06-01", "####....")
  shop.add("aug", "08-31", "..###~#.")
  shop.add("dec", "12-01", "########")
  shop
}

// `scope` is the JSON inside the scope's braces.
pub fn Shop.try_order(self, scope: Str, fields: Str = plain) -> Reply {
  @studio.try_draft(id_of(@ann), "{scope_of(scope)},{fields}")
}

pub fn Shop.order(self, scope: Str, fields: Str = plain) -> Text {
  @try_order(scope, fields).text_at("id")
}

// Plans a draft again, from the revision that it's at.
pub fn Shop.replan(self, id: Str, fields: Str) -> Reply {
  revision = @show(id).int_at("revision")
  @studio.editor.put("/editions/{id}", "\{\"revision\":{revision},{plain},{fields}}")
}

pub fn Shop.show(self, id: Str) -> Reply { @studio.analyst.get("/editions/{id}") }

pub fn Shop.row(self, id: Str) -> Text { row_in(@show(id)) }

// The x of each cell in a list of areas, however it's cut up.
pub fn cells_at(reply: Reply, path: Str) -> List<Int> {
  areas = json.decode<List<Area>>(reply.json_at(path)) catch _ { panic("bad areas") }
  areas.flat_map(area => List.filled_by(area.width, at => area.x + at)).sorted()
}

// Names each cell's scene, or says `gap` or `out`. No cell may be two of those.
pub fn row_in(reply: Reply) -> Text {
  (gaps, outside) = (cells_at(reply, "plan.gaps"), cells_at(reply, "plan.outside"))
  expect reply.int_at("gap_cells") == gaps.size

  var words = List<Text>()
  for x, position in rows_in(reply)[0] {
    if position is some(at) { words.push(reply.text_at("plan.scenes.{at}.name")) }
    if gaps.has(x) { words.push("gap") }
    if outside.has(x) { words.push("out") }
    expect words.size == x + 1
  }

  words.join(" ")
}

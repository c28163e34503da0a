// Helpers for the tests of editions that are made to order, on mosaics of one row.
import json
import server/scenarios { Reply, TestClient }
import ./clients { Studio, id_of, open_studio, sign_up }
import ./drawing { in_2026 }
import ./grid { Area }

pub const summer = `"from":"2026-06-01","to":"2026-08-31"`
pub const plain = `"settings":{"seam_weight":0,"min_patch":1}`
pub const smooth = `"settings":{"seam_weight":10000,"min_patch":4}`
pub const no_pins = `"pins":[]`

// The area from one x to another.
pub fn span(first: Int, last: Int) -> Area { Area { x: first, y: 0, width: last - first + 1 } }

pub fn region(areas: [Area]) -> Text { "\"region\":{json.encode(areas)}" }

pub fn scope_of(parts: Str) -> Text { "\"scope\":\{{parts}}" }

pub fn pinning(scene: Str, area: Area) -> Text {
  "\"pins\":[{json.object().put("scene", scene).put("area", area).finish()}]"
}

pub data Shop { studio: Studio, ann: TestClient }

pub fn open_shop(width: Int) -> Shop { Shop { studio: open_studio(width, 1), ann: sign_up("ann") } }

pub fn three_seasons() -> Shop {
  shop = open_shop(8)
  shop.studio.add("june", in_2026("06-01"), "####....")
  shop.studio.add("aug", in_2026("08-31"), "..###~#.")
  shop.studio.add("dec", in_2026("12-01"), "########")
  shop
}

// `scope` is the JSON inside the scope's braces.
pub fn Shop.try_order(self, scope: Str, fields: Str = plain) -> Reply {
  @studio.try_draft(id_of(@ann), "{scope_of(scope)},{fields}")
}

pub fn Shop.order(self, scope: Str, fields: Str = plain) -> Text {
  @try_order(scope, fields).text_at("id")
}

// Plans a draft again, from the revision that it's at.
pub fn Shop.replan(self, id: Str, fields: Str) -> Reply {
  revision = @studio.show(id).int_at("revision")
  @studio.editor.put("/editions/{id}", "\{\"revision\":{revision},{plain},{fields}}")
}

// The one way in which the server's tests work on a mosaic, and read its plans.
import json
import time
import server/scenarios { Reply, TestClient }
import ./bodies { DraftBody, PinBody, RedraftBody, ScopeBody, SettingsBody }
import ./clients { hire }
import ./drawing { drawn, grid_of }
import ./grid { Area }
import ./scene { Exclusivity }

// A mosaic, and the staff who work on it.
pub data Studio { analyst: TestClient, editor: TestClient, mosaic: Text }

pub fn open_studio(width: Int, height: Int, name: Str = "studio") -> Studio {
  (analyst, editor) = (hire("{name}_analyst", "analyst"), hire("{name}_editor", "editor"))
  body = json.object().put("name", "Alps").put("width", width).put("height", height).finish()
  Studio { analyst, editor, mosaic: editor.post("/mosaics", body).text_at("id") }
}

pub fn Studio.scenes(self) -> Text { "/mosaics/{@mosaic}/scenes" }

// Registers a scene that's drawn as in drawing.tests.
pub fn Studio.add(self, name: Str, taken: time.Date, picture: Str, exclusive: Exclusivity? = none) {
  (grid, scene) = (grid_of(picture), drawn(name, 0, picture))
  body = json.object()
    .put("name", name)
    .put("taken", taken)
    .put("coverage", grid.areas(scene.clear) + grid.areas(scene.cloudy))
    .put("cloudy", grid.areas(scene.cloudy))
    .put("exclusive", exclusive)
  expect @analyst.post(@scenes(), body.finish()).status() == 201
}

// `customer` is a member's id.
pub fn Studio.try_draft(
  self,
  customer: Str,
  settings: SettingsBody? = none,
  scope: ScopeBody? = none,
  pins: List<PinBody> = [],
) -> Reply {
  body = DraftBody { customer, settings, scope, pins }
  @editor.post("/mosaics/{@mosaic}/editions", json.encode(body))
}

// Returns the draft's id.
pub fn Studio.draft(
  self,
  customer: Str,
  settings: SettingsBody? = none,
  scope: ScopeBody? = none,
  pins: List<PinBody> = [],
) -> Text {
  @try_draft(customer, settings, scope, pins).text_at("id")
}

pub fn Studio.redraft(
  self,
  id: Str,
  revision: Int,
  settings: SettingsBody = SettingsBody {},
  scope: ScopeBody? = none,
  pins: List<PinBody> = [],
) -> Reply {
  @editor.put("/editions/{id}", json.encode(RedraftBody { revision, settings, scope, pins }))
}

pub fn Studio.release(self, id: Str, revision: Int = 1) -> Reply {
  @editor.post("/editions/{id}/release", json.object().put("revision", revision).finish())
}

// Drafts an edition and releases it, and returns its id.
pub fn Studio.publish(
  self,
  customer: Str,
  settings: SettingsBody? = none,
  scope: ScopeBody? = none,
  pins: List<PinBody> = [],
) -> Text {
  id = @draft(customer, settings, scope, pins)
  expect @release(id).status() == 200
  id
}

pub fn Studio.withdraw(self, scene: Str, margin: Int, reason: Str = "striped") -> Reply {
  body = json.object().put("reason", reason).put("margin", margin).finish()
  @analyst.post("{@scenes()}/{scene}/withdrawal", body)
}

data Listed is json.Json { withdrawn_scenes: List<Text>, repaired_by: Text? = none }

// Waits until no edition is waiting to be repaired.
pub fn Studio.wait_for_repairs(self) {
  expect scenarios.becomes_true(1m, () => {
    listed = json.decode<List<Listed>>(@editions().json_at("items")) catch _ { panic("bad list") }
    listed.all(edition => edition.withdrawn_scenes.is_empty() or edition.repaired_by is not none)
  })
}

pub fn Studio.repair_of(self, id: Str) -> Text {
  @wait_for_repairs()
  @show(id).text_at("repaired_by")
}

pub fn Studio.editions(self) -> Reply { @editor.get("/mosaics/{@mosaic}/editions") }

pub fn Studio.show(self, id: Str) -> Reply { @analyst.get("/editions/{id}") }

pub fn Studio.gaps(self, id: Str) -> Reply { @analyst.get("/editions/{id}/gaps") }

pub fn Studio.picture(self, id: Str) -> Text { picture_in(@show(id)) }

// Draws the plan in a reply, with a space between rows. A cell is the first letter of its scene's
// name, so give a test's scenes different ones. A gap is a dot, and a cell outside the region is a
// dash. No cell may be two of those.
pub fn picture_in(reply: Reply) -> Text {
  rows = json.decode<List<List<Int?>>>(reply.json_at("plan.rows")) catch _ { panic("bad rows") }
  (gaps, outside) = (cells_at(reply, "plan.gaps"), cells_at(reply, "plan.outside"))
  expect reply.int_at("gap_cells") == gaps.size

  var lines = List<Text>()
  for y, row in rows {
    var line = ""
    for x, position in row {
      if position is some(at) { line.add(reply.text_at("plan.scenes.{at}.name")[..1]) }
      if gaps.has((x, y)) { line.add(".") }
      if outside.has((x, y)) { line.add("-") }
      expect line.size == x + 1
    }

    lines.push(line)
  }

  lines.join(" ")
}

// The x and y of each cell in a list of areas, however it's cut up.
fn cells_at(reply: Reply, path: Str) -> List<(Int, Int)> {
  areas = json.decode<List<Area>>(reply.json_at(path)) catch _ { panic("bad areas") }
  areas.flat_map(area => {
    List.filled_by(
      area.width * area.height,
      at => (area.x + at % area.width, area.y + at / area.width),
    )
  })
}

// The x of each of those cells, in order, for a mosaic of one row.
pub fn columns_at(reply: Reply, path: Str) -> List<Int> {
  cells_at(reply, path).map(((x, _)) => x).sorted()
}

// Helpers for the tests that run the real server on a simulated network, disk and clock.
import json
import server/scenarios { TestClient, anonymous, as_user }
import ./drawing { drawn, grid_of }
import ./main
import ./scene { Exclusivity }

pub fn with_server(steps: fn()) {
  scenarios.run(main.main, settings: ["ADMIN_NAME=root", "ADMIN_PASSWORD=root password"], steps)
}

pub fn sign_up(name: Str) -> TestClient {
  as_user(name).with_login(anonymous().post("/join", "name={name}&password={name}+password", :form))
}

pub fn logged_in(name: Str) -> TestClient {
  as_user(name)
    .with_login(anonymous().post("/login", "name={name}&password={name}+password", :form))
}

pub fn id_of(client: TestClient) -> Text { client.get("/me").text_at("id") }

// Signs someone up, and has the admin give them a role.
pub fn hire(name: Str, role: Str) -> TestClient {
  client = sign_up(name)
  body = json.object().put("role", role).finish()
  expect logged_in("root").put("/members/{id_of(client)}/role", body).status() == 204
  client
}

// A mosaic, and the staff who work on it.
pub data Studio { analyst: TestClient, editor: TestClient, mosaic: Text }

pub fn open_studio(width: Int, height: Int, name: Str = "studio") -> Studio {
  (analyst, editor) = (hire("{name}_analyst", "analyst"), hire("{name}_editor", "editor"))
  body = json.object().put("name", "Alps").put("width", width).put("height", height).finish()
  Studio { analyst, editor, mosaic: editor.post("/mosaics", body).text_at("id") }
}

pub fn Studio.scenes(self) -> Text { "/mosaics/{@mosaic}/scenes" }

// Registers a scene that's drawn as in drawing.tests.
pub fn Studio.add(self, name: Str, days_old: Int, picture: Str, exclusive: Exclusivity? = none) {
  (grid, scene) = (grid_of(picture), drawn(name, days_old, picture))
  body = json.object()
    .put("name", name)
    .put("taken", scene.taken)
    .put("coverage", grid.areas(scene.clear) + grid.areas(scene.cloudy))
    .put("cloudy", grid.areas(scene.cloudy))
    .put("exclusive", exclusive)
  expect @analyst.post(@scenes(), body.finish()).status() == 201
}

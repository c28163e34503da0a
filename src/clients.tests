// Starts the real server on a simulated network, disk and clock, and signs people in to it.
import json
import server/scenarios { TestClient, anonymous, as_user }
import ./main

pub const root_settings: [Str] = ["ADMIN_NAME=root", "ADMIN_PASSWORD=root password"]

pub fn with_server(steps: fn()) { scenarios.run(main.main, settings: root_settings, steps) }

pub fn sign_up(name: Str) -> TestClient {
  as_user(name).with_login(anonymous().post("/join", "name={name}&password={name}+password", :form))
}

pub fn logged_in(name: Str) -> TestClient {
  as_user(name)
    .with_login(anonymous().post("/login", "name={name}&password={name}+password", :form))
}

pub fn id_of(client: TestClient) -> Text { client.get("/me").text_at("id") }

// Signs someone up, and has the admin give them a role.
pub fn hire(name: Str, role: Str) -> TestClient {
  client = sign_up(name)
  body = json.object().put("role", role).finish()
  expect logged_in("root").put("/members/{id_of(client)}/role", body).status() == 204
  client
}

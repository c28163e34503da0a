import json
import server/saved_state
import server/scenarios { Reply, TestClient, anonymous, kill, start }
import ./clients { hire, id_of, logged_in, root_settings, sign_up, with_server }
import ./main

test "only an admin gives roles, and a new role applies at once" with scenarios {
  with_server(() => {
    (ann, eve, root) = (sign_up("ann"), hire("eve", "editor"), logged_in("root"))
    path = "/members/{id_of(ann)}/role"
    expect ann.get("/me").text_at("role") == "customer"
    expect ann.put(path, `{"role":"editor"}`).status() == 403
    expect eve.put(path, `{"role":"editor"}`).status() == 403
    expect root.put(path, `{"role":"king"}`).status() == 400
    expect root.put("/members/nobody/role", `{"role":"editor"}`).status() == 404

    expect root.put(path, `{"role":"analyst"}`).status() == 204
    expect ann.get("/me").text_at("role") == "analyst"
    expect ann.get("/members").int_at("items.size") == 3

    expect root.put(path, `{"role":"customer"}`).status() == 204
    expect ann.get("/members").status() == 403
  })
}

test "logging out ends just that token, for good" with scenarios {
  with_server(() => {
    (leaving, staying) = (sign_up("ann"), logged_in("ann"))
    expect leaving.post("/logout", "").status() == 204

    kill()
    start([])
    expect leaving.get("/me").status() == 401 and staying.get("/me").status() == 200
  })
}

fn give_role(by: TestClient, to: TestClient, role: Role) -> Reply {
  by.put("/members/{id_of(to)}/role", json.object().put("role", role).finish())
}

fn restart_with_admin(name: Str) -> TestClient {
  start(["ADMIN_NAME={name}", "ADMIN_PASSWORD={name} password"])
  logged_in(name)
}

test "an admin from ADMIN_NAME can demote an appointed one, who can demote neither kind"
    with scenarios {
  with_server(() => {
    (root, dan, eve) = (logged_in("root"), hire("dan", "admin"), hire("eve", "admin"))
    for (by, to) in [(dan, root), (dan, eve), (dan, dan), (root, root)] {
      refusal = give_role(by, to, :customer)
      expect refusal.status() == 403 and refusal.text_at("error") == "outranked"
    }

    expect give_role(root, dan, :customer).status() == 204
    for _ in 0..2 {
      expect dan.get("/me").text_at("role") == "customer" and dan.get("/mosaics").status() == 403
      listed = json.decode<List<MemberView>>(root.get("/members").json_at("items")) catch _ {
        panic("bad list")
      }

      expect listed.map(it => "{it.name} {it.role.name}").sorted()
        == ["dan customer", "eve admin", "root admin"]

      kill()
      start([])
    }
  })
}

test "both kinds of admin are told the same role when they log in" with scenarios {
  with_server(() => {
    _ = hire("dan", "admin")
    for name in ["root", "dan"] {
      reply = anonymous().post("/login", "name={name}&password={name}+password", :form)
      expect reply.int_at("role") == 3
    }
  })
}

// Older builds of this program added an admin at the same level as an appointed one.
fn add_root_as_before() {
  with saved_state.Store = database.open() {
    members.add_admin_from_env("ADMIN_NAME", "ADMIN_PASSWORD", database, 3)
    database.close()
  }
}

fn main_on_earlier_data() -> u8 {
  if Env.get("ADMIN_NAME") == "root" {
    add_root_as_before() catch _ { return 1 }
  }

  main.main()
}

test "an admin from a new ADMIN_NAME can demote those in earlier data" with scenarios {
  scenarios.run(main_on_earlier_data, settings: root_settings, () => {
    (root, dan) = (logged_in("root"), hire("dan", "admin"))
    boss = restart_with_admin("boss")
    for earlier in [dan, root] {
      expect give_role(boss, earlier, :customer).status() == 204
      expect earlier.get("/mosaics").status() == 403
    }
  })
}

// ADMIN_NAME adds the first two.
type Person = root | boss | dan | eve
data RoleChange { by: Person, to: Person, role: Role }

// Whether a client can reach just the routes that are for this role. No mosaic or member has the id
// "none", so 404 means that the caller was let in.
fn has_rights_of(client: TestClient, role: Role) -> Bool {
  statuses = [
    client.post("/mosaics/none/scenes/a/withdrawal", `{"reason":"x","margin":0}`).status(),
    client.delete("/editions/none").status(),
    client.put("/members/none/role", `{"role":"customer"}`).status(),
  ]

  needed: [Role; 3] = [:analyst, :editor, :admin]
  client.get("/me").text_at("role") == role.name
    and statuses[..] == needed.map(least => if role.level >= least.level { 404 } else { 403 })
}

test "after any changes of role, everyone has just the rights that they were last allowed" (
  appointed: (Role, Role),
  changes: [RoleChange; 6],
) with scenarios {
  set_time_limit(2m)
  with_server(() => {
    (dan, eve) = (hire("dan", appointed.0.name), hire("eve", appointed.1.name))
    clients = [logged_in("root"), restart_with_admin("boss"), dan, eve]
    var roles: [Role; 4] = [:admin, :admin, appointed.0, appointed.1]
    for RoleChange { by, to, role } in changes {
      is_allowed = if by is :root | :boss {
        to is :dan | :eve
      } else {
        roles[Int(by)] is :admin and roles[Int(to)] is not :admin
      }

      status = give_role(clients[Int(by)], clients[Int(to)], role).status()
      expect status == if is_allowed { 204 } else { 403 }
      if is_allowed { roles[Int(to)] = role }
      expect has_rights_of(clients[Int(to)], roles[Int(to)])
    }
  })
}

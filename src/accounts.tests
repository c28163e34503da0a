import json
import server/saved_state
import server/scenarios { Reply, TestClient, anonymous, kill, start }
import ./clients { hire, id_of, logged_in, root_settings, sign_up, with_server }
import ./main

test "only an admin gives roles, and a new role applies at once" with scenarios {
  with_server(() => {
    (ann, eve, root) = (sign_up("ann"), hire("eve", "editor"), logged_in("root"))
    path = "/members/{id_of(ann)}/role"
    expect ann.get("/me").text_at("role") == "customer"
    expect ann.put(path, `{"role":"editor"}`).status() == 403
    expect eve.put(path, `{"role":"editor"}`).status() == 403
    expect root.put(path, `{"role":"king"}`).status() == 400
    expect root.put("/members/nobody/role", `{"role":"editor"}`).status() == 404

    expect root.put(path, `{"role":"analyst"}`).status() == 204
    expect ann.get("/me").text_at("role") == "analyst"
    expect ann.get("/members").int_at("items.size") == 3

    expect root.put(path, `{"role":"customer"}`).status() == 204
    expect ann.get("/members").status() == 403
  })
}

fn give_role(by: TestClient, to: TestClient, role: Role) -> Reply {
  by.put("/members/{id_of(to)}/role", json.object().put("role", role).finish())
}

fn restart_with_admin(name: Str) -> TestClient {
  start(["ADMIN_NAME={name}", "ADMIN_PASSWORD={name} password"])
  logged_in(name)
}

test "an admin from ADMIN_NAME can demote an appointed one, who can demote neither kind"
    with scenarios {
  with_server(() => {
    (root, dan, eve) = (logged_in("root"), hire("dan", "admin"), hire("eve", "admin"))
    for (by, to) in [(dan, root), (dan, eve), (dan, dan), (root, root)] {
      refusal = give_role(by, to, :customer)
      expect refusal.status() == 403 and refusal.text_at("error") == "outranked"
    }

    expect give_role(root, dan, :customer).status() == 204
    for _ in 0..2 {
      expect dan.get("/me").text_at("role") == "customer" and dan.get("/mosaics").status() == 403
      listed = json.decode<List<MemberView>>(root.get("/members").json_at("items")) catch _ {
        panic("bad list")
      }

      expect listed.map(it => "{it.name} {it.role.name}").sorted()
        == ["dan customer", "eve admin", "root admin"]

      kill()
      start([])
    }
  })
}

test "both kinds of admin are told the same role when they log in" with scenarios {
  with_server(() => {
    _ = hire("dan", "admin")
    for name in ["root", "dan"] {
      reply = anonymous().post("/login", "name={name}&password={name}+password", :form)
      expect reply.int_at("role") == 3
    }
  })
}

// Earlier releases added an admin at the same level as an appointed one.
fn add_root_as_before() {
  with saved_state.Store = database.open() {
    members.add_admin_from_env("ADMIN_NAME", "ADMIN_PASSWORD", database, 3)
    database.close()
  }
}

fn main_on_earlier_data() -> u8 {
  if Env.get("ADMIN_NAME") == "root" {
    add_root_as_before() catch _ { return 1 }
  }

  main.main()
}

test "an admin from a new ADMIN_NAME can demote those in earlier data" with scenarios {
  scenarios.run(main_on_earlier_data, settings: root_settings, () => {
    (root, dan) = (logged_in("root"), hire("dan", "admin"))
    boss = restart_with_admin("boss")
    for earlier in [dan, root] {
      expect give_role(boss, earlier, :customer).status() == 204
      expect earlier.get("/mosaics").status() == 403
    }
  })
}

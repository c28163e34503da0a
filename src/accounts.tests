import server/scenarios
import ./clients { hire, id_of, logged_in, sign_up, with_server }

test "only an admin gives roles, and a new role applies at once" with scenarios {
  with_server(() => {
    (ann, eve, root) = (sign_up("ann"), hire("eve", "editor"), logged_in("root"))
    path = "/members/{id_of(ann)}/role"
    expect ann.get("/me").text_at("role") == "customer"
    expect ann.put(path, `{"role":"editor"}`).status() == 403
    expect eve.put(path, `{"role":"editor"}`).status() == 403
    expect root.put(path, `{"role":"king"}`).status() == 400
    expect root.put("/members/nobody/role", `{"role":"editor"}`).status() == 404

    expect root.put(path, `{"role":"analyst"}`).status() == 204
    expect ann.get("/me").text_at("role") == "analyst"
    expect ann.get("/members").int_at("items.size") == 3

    expect root.put(path, `{"role":"customer"}`).status() == 204
    expect ann.get("/members").status() == 403
  })
}

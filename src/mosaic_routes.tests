import server/scenarios { anonymous }
import ./clients { hire, logged_in, sign_up, with_server }

const alps = `{"name":"Alps","width":4,"height":3}`

test "a customer can't make a mosaic, and an admin can" with scenarios {
  with_server(() => {
    expect anonymous().post("/mosaics", alps).status() == 401
    expect sign_up("ann").post("/mosaics", alps).status() == 403
    made = logged_in("root").post("/mosaics", alps)
    expect made.status() == 201 and made.int_at("width") == 4 and made.int_at("height") == 3
  })
}

test "a grid's side has 1 to 512 cells" with scenarios {
  with_server(() => {
    root = logged_in("root")
    for (side, status) in [(0, 400), (1, 201), (512, 201), (513, 400)] {
      expect root.post("/mosaics", alps.replace("4", "{side}")).status() == status
    }
  })
}

test "an editor makes mosaics, and an analyst pages through them" with scenarios {
  with_server(() => {
    (ana, eve) = (hire("ana", "analyst"), hire("eve", "editor"))
    expect ana.post("/mosaics", alps).status() == 403
    for name in ["Alps", "Andes"] { _ = eve.post("/mosaics", alps.replace("Alps", name)) }

    first = ana.get("/mosaics?limit=1")
    second = ana.get("/mosaics?limit=1&from={first.text_at("next")}")
    expect first.text_at("items.0.name") == "Alps" and second.text_at("items.0.name") == "Andes"
    expect second.json_at("next") == "null"
  })
}

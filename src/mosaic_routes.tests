import server/scenarios { anonymous }
import ./clients { log_in, sign_up, with_server }

const alps = `{"name":"Alps","width":4,"height":3}`

test "a customer can't make a mosaic, and an admin can" with scenarios {
  with_server(() => {
    expect anonymous().post("/mosaics", alps).status() == 401
    expect sign_up("ann").post("/mosaics", alps).status() == 403
    made = log_in("root").post("/mosaics", alps)
    expect made.status() == 201 and made.int_at("width") == 4 and made.int_at("height") == 3
  })
}

test "a grid's side has 1 to 512 cells" with scenarios {
  with_server(() => {
    root = log_in("root")
    for (side, status) in [(0, 400), (1, 201), (512, 201), (513, 400)] {
      expect root.post("/mosaics", alps.replace("4", "{side}")).status() == status
    }
  })
}

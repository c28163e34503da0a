// Each test plays a scene with a secret and without it, and Ann mustn't be able to tell which.
import server/scenarios { Reply, TestClient, move_clock }
import server/two_worlds
import ./clients { Studio, id_of, open_studio, pin, sign_up, with_server }
import ./drawing { days_ago, in_2026, today }
import ./orders { Shop, open_shop, summer }
import ./scene { Exclusivity }

with scenarios

fn Studio.publish(self, customer: TestClient) -> Text {
  id = @draft(id_of(customer))
  expect @release(id).status() == 200
  id
}

test "a customer can't tell that another has an exclusive scene" {
  two_worlds.run(with_server, worlds => {
    (studio, ann, bo) = (open_studio(4, 1), sign_up("ann"), sign_up("bo"))
    studio.add("a", days_ago(90), "##..")
    exclusive = Exclusivity { customer: id_of(bo), until: today.start_of_day() + 48h }
    _ = worlds.secretly(owner: studio.analyst, outsiders: [ann], () => {
      studio.add("x", days_ago(1), "####", exclusive)
      studio.analyst.get("{studio.scenes()}/x")
    })

    studio.add("b", days_ago(9), ".##.")
    id = studio.publish(ann)
    _ = studio.withdraw("b", 1)
    expect studio.release(studio.repair_of(id)).status() == 200
    worlds.also_get(["/releases?limit=1"])
  })
}

test "a customer's reasons for gaps don't tell of another's exclusive scene, clear or cloudy" {
  day = each("07-01", "12-01")
  two_worlds.run(with_server, worlds => {
    (shop, bo) = (open_shop(6), sign_up("bo"))
    shop.studio.add("wet", in_2026("07-01"), "~.~...")
    exclusive = Exclusivity { customer: id_of(bo), until: today.start_of_day() + 48h }
    _ = worlds.secretly(owner: shop.studio.analyst, outsiders: [shop.ann], () => {
      shop.studio.add("x", in_2026(day), "##~~#.", exclusive)
      shop.studio.analyst.get("{shop.studio.scenes()}/x")
    })

    shop.studio.add("oct", in_2026("10-01"), "....##")
    id = shop.order(summer)
    expect shop.studio.release(id).status() == 200
    expect shop.ann.get("/releases/{id}/gaps").status() == 200
  })
}

fn Shop.add_hazy(self, picture: Str) -> Reply {
  @studio.add("hazy", in_2026("07-01"), picture)
  @studio.analyst.get("{@studio.scenes()}/hazy")
}

test "a customer can't tell what a barred scene shows" {
  two_worlds.run(with_server, worlds => {
    shop = open_shop(4)
    shop.studio.add("wet", in_2026("07-01"), "~.~.")
    _ = worlds.secretly_either(
      owner: shop.studio.analyst,
      outsiders: [shop.ann],
      () => shop.add_hazy("##~~"),
      () => shop.add_hazy("~..#"),
    )

    id = shop.order(`"barred":["hazy"]`)
    expect shop.studio.release(id).status() == 200
    expect shop.ann.get("/releases/{id}/gaps").status() == 200
  })
}

test "a customer can't tell that another has an edition" {
  is_clock_set_back = each(false, true)
  two_worlds.run(with_server, worlds => {
    (studio, ann, bo) = (open_studio(4, 1), sign_up("ann"), sign_up("bo"))
    studio.add("a", days_ago(90), "##..")
    if is_clock_set_back { move_clock(24h) }
    first = studio.publish(ann)
    if is_clock_set_back { move_clock(-24h) }
    _ = worlds.secretly(owner: bo, outsiders: [ann], () => bo.get("/releases/{studio.publish(bo)}"))

    _ = studio.publish(ann)
    _ = studio.withdraw("a", 1)
    expect studio.release(studio.repair_of(first)).status() == 200
    worlds.also_get(["/releases?limit=1", "/releases?limit=2"])
  })
}

test "a customer can't tell what's in a repair until it's released" {
  two_worlds.run(with_server, worlds => {
    (studio, ann) = (open_studio(4, 1), sign_up("ann"))
    studio.add("a", days_ago(1), "####")
    studio.add("b", days_ago(9), "####")
    studio.add("c", days_ago(90), "####")
    id = studio.publish(ann)
    _ = studio.withdraw("a", 0)
    repair = studio.repair_of(id)
    _ = worlds.secretly(
      owner: studio.editor,
      outsiders: [ann],
      () => studio.redraft(repair, 1, pin("c", 0, 0)),
    )
  })
}

test "a customer can't tell why a scene was withdrawn" {
  two_worlds.run(with_server, worlds => {
    (studio, ann) = (open_studio(4, 1), sign_up("ann"))
    studio.add("a", days_ago(1), "####")
    id = studio.publish(ann)
    path = "{studio.scenes()}/a/withdrawal"
    _ = worlds.secretly_either(
      owner: studio.analyst,
      outsiders: [ann],
      () => studio.analyst.post(path, `{"reason":"striped","margin":1}`),
      () => studio.analyst.post(path, `{"reason":"shows an air base","margin":1}`),
    )

    expect studio.release(studio.repair_of(id)).status() == 200
  })
}

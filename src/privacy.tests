// Each test plays a scene with a secret and without it, and Ann mustn't be able to tell which.
import server/scenarios { Reply, TestClient, move_clock }
import server/two_worlds
import ./bodies { ScopeBody, pin, summer, unsmoothed }
import ./clients { id_of, sign_up, with_server }
import ./drawing { days_ago, in_2026, today }
import ./scene { Exclusivity }
import ./studio { Studio, open_studio }

with scenarios

test "a customer can't tell that another has an exclusive scene" {
  two_worlds.run(with_server, worlds => {
    (studio, ann, bo) = (open_studio(4, 1), sign_up("ann"), sign_up("bo"))
    studio.add("a", days_ago(90), "##..")
    exclusive = Exclusivity { customer: id_of(bo), until: today.start_of_day() + 48h }
    _ = worlds.secretly(owner: studio.analyst, outsiders: [ann], () => {
      studio.add("x", days_ago(1), "####", exclusive)
      studio.analyst.get("{studio.scenes()}/x")
    })

    studio.add("b", days_ago(9), ".##.")
    id = studio.publish(id_of(ann))
    _ = studio.withdraw("b", 1)
    expect studio.release(studio.repair_of(id)).status() == 200
    worlds.also_get(["/releases?limit=1"])
  })
}

test "a customer's reasons for gaps don't tell of another's exclusive scene, clear or cloudy" {
  day = each("07-01", "12-01")
  two_worlds.run(with_server, worlds => {
    (studio, ann, bo) = (open_studio(6, 1), sign_up("ann"), sign_up("bo"))
    studio.add("wet", in_2026("07-01"), "~.~...")
    exclusive = Exclusivity { customer: id_of(bo), until: today.start_of_day() + 48h }
    _ = worlds.secretly(owner: studio.analyst, outsiders: [ann], () => {
      studio.add("x", in_2026(day), "##~~#.", exclusive)
      studio.analyst.get("{studio.scenes()}/x")
    })

    studio.add("oct", in_2026("10-01"), "....##")
    id = studio.publish(id_of(ann), unsmoothed, summer)
    expect ann.get("/releases/{id}/gaps").status() == 200
  })
}

fn Studio.add_hazy(self, picture: Str) -> Reply {
  @add("hazy", in_2026("07-01"), picture)
  @analyst.get("{@scenes()}/hazy")
}

test "a customer can't tell what a barred scene shows" {
  two_worlds.run(with_server, worlds => {
    (studio, ann) = (open_studio(4, 1), sign_up("ann"))
    studio.add("wet", in_2026("07-01"), "~.~.")
    _ = worlds.secretly_either(
      owner: studio.analyst,
      outsiders: [ann],
      () => studio.add_hazy("##~~"),
      () => studio.add_hazy("~..#"),
    )

    id = studio.publish(id_of(ann), unsmoothed, ScopeBody { barred: ["hazy"] })
    expect ann.get("/releases/{id}/gaps").status() == 200
  })
}

test "a customer can't tell that another has an edition" {
  is_clock_set_back = each(false, true)
  two_worlds.run(with_server, worlds => {
    (studio, ann, bo) = (open_studio(4, 1), sign_up("ann"), sign_up("bo"))
    studio.add("a", days_ago(90), "##..")
    if is_clock_set_back { move_clock(24h) }
    first = studio.publish(id_of(ann))
    if is_clock_set_back { move_clock(-24h) }
    _ = worlds.secretly(
      owner: bo,
      outsiders: [ann],
      () => bo.get("/releases/{studio.publish(id_of(bo))}"),
    )

    _ = studio.publish(id_of(ann))
    _ = studio.withdraw("a", 1)
    expect studio.release(studio.repair_of(first)).status() == 200
    worlds.also_get(["/releases?limit=1", "/releases?limit=2"])
  })
}

test "a customer can't tell what's in a repair until it's released" {
  two_worlds.run(with_server, worlds => {
    (studio, ann) = (open_studio(4, 1), sign_up("ann"))
    studio.add("a", days_ago(1), "####")
    studio.add("b", days_ago(9), "####")
    studio.add("c", days_ago(90), "####")
    id = studio.publish(id_of(ann))
    _ = studio.withdraw("a", 0)
    repair = studio.repair_of(id)
    _ = worlds.secretly(
      owner: studio.editor,
      outsiders: [ann],
      () => studio.redraft(repair, 1, pins: [pin("c", 0)]),
    )
  })
}

test "a customer can't tell why a scene was withdrawn" {
  two_worlds.run(with_server, worlds => {
    (studio, ann) = (open_studio(4, 1), sign_up("ann"))
    studio.add("a", days_ago(1), "####")
    id = studio.publish(id_of(ann))
    path = "{studio.scenes()}/a/withdrawal"
    _ = worlds.secretly_either(
      owner: studio.analyst,
      outsiders: [ann],
      () => studio.analyst.post(path, `{"reason":"striped","margin":1}`),
      () => studio.analyst.post(path, `{"reason":"shows an air base","margin":1}`),
    )

    expect studio.release(studio.repair_of(id)).status() == 200
  })
}

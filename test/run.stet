// Tries the built server at its largest sizes, on real sockets and files.
import json { Json }
import random
import tasks
import web
import ./harness {
  AnalystReasons, Area, CustomerReasons, Edition, Made, NewMosaic, NewScene, Pin, kill, posting,
  signed_in, start, stop,
}

const side = 512

// A cell without its size, so that more of them fit in a request.
data Speck is Json { x: Int, y: Int }
data Scope is Json { region: List<Speck>, to: Text, barred: List<Text> }

// Fills a mosaic's quota with scenes of the whole grid, and checks that one more is refused. The
// first lists each cell by itself, which is the largest request.
fn register_scenes(api: web.Client, mosaic: Str) {
  var rng = random.new(1)
  for number in 0..=76 {
    coverage: List<Area> = if number == 0 {
      List.filled_by(side * side, cell => Area { x: cell % side, y: cell / side })
    } else {
      [Area { x: 0, y: 0, width: side, height: side }]
    }

    cloudy = List.filled_by(5_000, _ => {
      Area { x: rng.below(side - 4), y: rng.below(side - 4), width: 5, height: 5 }
    })

    scene = NewScene { name: "s{number}", taken: "2020-01-{10 + number % 20}", coverage, cloudy }
    status = api.send("/mosaics/{mosaic}/scenes", posting(json.encode(scene))).status()
    if status != if number < 76 { 201 } else { 409 } {
      panic("scene {number} got the wrong status")
    }
  }
}

// Waits until the answer about an edition is something, and returns that.
fn wait_for<T: Owned>(api: web.Client, id: Str, answer: fn(Edition) -> T?) -> T {
  for _ in 0..240 {
    if answer(api.get_json<Edition>("/editions/{id}")) is some(found) { return found }
    _ = tasks.sleep(500ms)
  }

  panic("no repair was drafted")
}

fn withdraw(api: web.Client, mosaic: Str, scene: Str) {
  _ = api.post("/mosaics/{mosaic}/scenes/{scene}/withdrawal", :json(`{"reason":"x","margin":0}`))
}

fn check_repair(before: [Text], after: [Text], faulty: Str) {
  if after.size != side * side { panic("the repair has the wrong size") }
  for cell, name in before {
    if (after[cell] != name) != (name == faulty) { panic("cell {cell} was repaired wrongly") }
  }
}

// Gives a repair about as many pins as a request has room for, and has it repaired in place. Saving
// that is the most work that the rules on the stored data ever do.
fn mend_pinned_repair(api: web.Client, mosaic: Str, id: Str, names: [Text]) {
  pins = List.filled_by(16_000, cell => Pin {
    scene: names[cell],
    area: Area { x: cell % side, y: cell / side },
  })

  body = json.object().put("revision", 1).object("settings", json.object()).put("pins", pins)
  _ = api.request("/editions/{id}", web.Request { method: "PUT", body: :json(body.finish()) })
  pinned = api.get_json<Edition>("/editions/{id}").plan.names()

  withdraw(api, mosaic, pinned[0])
  mended = wait_for(api, id, it => if it.revision == 3 { some(it.plan.names()) } else { none })
  check_repair(pinned, mended, pinned[0])
}

// Orders about as many separate cells as a request has room for, from before any scene was taken.
// Each is then a gap, with a pin of its own among the reasons.
fn order_specks(api: web.Client, mosaic: Str, customer: Str) {
  region = List.filled_by(50_000, at => Speck { x: at * 5 % side, y: at * 5 / side })
  scope = Scope { region, to: "2019-12-31", barred: ["s0"] }
  body = json.object().put("customer", customer).put("scope", scope).finish()
  id = api.post_json<Made>("/mosaics/{mosaic}/editions", body).id
  _ = api.post("/editions/{id}/release", :json(`{"revision":1}`))
  if api.get_json<Edition>("/releases/{id}").gap_cells != region.size {
    panic("the region's cells aren't all gaps")
  }

  pins = api.get_json<AnalystReasons>("/editions/{id}/gaps").dates
  cells = pins.map(pin => pin.area.y * side + pin.area.x).sorted()
  if cells != List.filled_by(region.size, at => at * 5) or pins.any(pin => pin.scene == "s0") {
    panic("the gaps have the wrong pins")
  }

  areas = api.get_json<CustomerReasons>("/releases/{id}/gaps").dates
  if areas != region.map(speck => Area { x: speck.x, y: speck.y }) {
    panic("the customer is given the wrong reasons")
  }
}

fn main() {
  var server = start()
  api = signed_in("/login", "root")
  mosaic = api.post_json<Made>("/mosaics", json.encode(NewMosaic { width: side, height: side })).id
  register_scenes(api, mosaic)

  customer = api.get_json<Made>("/me").id
  order_specks(api, mosaic, customer)

  draft = json.object().put("customer", customer).finish()
  id = api.post_json<Made>("/mosaics/{mosaic}/editions", draft).id
  _ = api.post("/editions/{id}/release", :json(`{"revision":1}`))
  released = api.get_json<Edition>("/releases/{id}").plan.names()
  faulty = released[0]
  withdraw(api, mosaic, faulty)

  // The release and the withdrawal are really on the disk, and the repair goes on after a crash.
  kill(server)
  server = start()
  repair = wait_for(api, id, it => copy it.repaired_by)
  repaired = api.get_json<Edition>("/editions/{repair}").plan.names()
  check_repair(released, repaired, faulty)
  mend_pinned_repair(api, mosaic, repair, repaired)

  stop(server)
}

// Tries the built server at its largest sizes, on real sockets and files. It runs in an empty
// folder, with the program's path in PROGRAM and its address in URL.
import exec
import json { Json }
import random
import settings
import tasks
import web

const side = 512

data Area is Json { x: Int, y: Int, width: Int = 1, height: Int = 1 }
data NewScene is Json { name: Text, taken: Text, coverage: List<Area>, cloudy: List<Area> }
data Session is Json { token: Text }
data Made is Json { id: Text }
data Named is Json { name: Text }
data Plan is Json { scenes: List<Named>, rows: List<List<Int?>> }
data Pin is Json { scene: Text, area: Area }
data Edition is Json { plan: Plan, revision: Int, gap_cells: Int, repaired_by: Text? = none }
data Speck is Json { x: Int, y: Int }
data Scope is Json { region: List<Speck>, to: Text, barred: List<Text> }
data Reasons is Json { dates: List<Pin> }
data CustomerReasons is Json { dates: List<Area> }

// Starts the server, and waits until it says that it's ready.
fn start() -> exec.Child {
  program = settings.program("PROGRAM") else panic("PROGRAM isn't set")
  options = exec.Start {
    output: :pipe,
    error: :inherit,
    overrides: exec.any_environment(),
    settings: [
      exec.EnvVar { name: "ADMIN_NAME", value: "root" },
      exec.EnvVar { name: "ADMIN_PASSWORD", value: "a long password" },
    ],
  }

  :started(server) = exec.start(program, options) else panic("the server didn't start")
  if Exec.stream(server, :output)?.next() is none { panic("the server didn't start") }
  server
}

// Fills a mosaic's quota with scenes of the whole grid, and checks that one more is refused. The
// first lists each cell by itself, which is the largest request.
fn register_scenes(api: web.Client, mosaic: Str) {
  var rng = random.new(1)
  for number in 0..=76 {
    coverage: List<Area> = if number == 0 {
      List.filled_by(side * side, cell => Area { x: cell % side, y: cell / side })
    } else {
      [Area { x: 0, y: 0, width: side, height: side }]
    }

    cloudy = List.filled_by(5_000, _ => {
      Area { x: rng.below(side - 4), y: rng.below(side - 4), width: 5, height: 5 }
    })

    scene = NewScene { name: "s{number}", taken: "2020-01-{10 + number % 20}", coverage, cloudy }
    post = web.Request { method: "POST", body: :json(json.encode(scene)) }
    status = api.send("/mosaics/{mosaic}/scenes", post).status()
    if status != if number < 76 { 201 } else { 409 } {
      panic("scene {number} got the wrong status")
    }
  }
}

// Waits until the answer about an edition is something, and returns that.
fn wait_for<T: Owned>(api: web.Client, id: Str, answer: fn(Edition) -> T?) -> T {
  for _ in 0..240 {
    if answer(api.get_json<Edition>("/editions/{id}")) is some(found) { return found }
    _ = tasks.sleep(500ms)
  }

  panic("no repair was drafted")
}

fn Plan.names(self) -> List<Text> {
  @rows.flat_map(row => row.map(cell => copy @scenes[cell else panic("there's a gap")].name))
}

fn withdraw(api: web.Client, mosaic: Str, scene: Str) {
  _ = api.post("/mosaics/{mosaic}/scenes/{scene}/withdrawal", :json(`{"reason":"x","margin":0}`))
}

fn check_repair(before: [Text], after: [Text], faulty: Str) {
  if after.size != side * side { panic("the repair has the wrong size") }
  for cell, name in before {
    if (after[cell] != name) != (name == faulty) { panic("cell {cell} was repaired wrongly") }
  }
}

// Gives a repair about as many pins as a request has room for, and has it repaired in place. Saving
// that is the most work that the rules on the stored data ever do.
fn mend_pinned_repair(api: web.Client, mosaic: Str, id: Str, names: [Text]) {
  pins = List.filled_by(16_000, cell => Pin {
    scene: names[cell],
    area: Area { x: cell % side, y: cell / side },
  })

  body = json.object().put("revision", 1).object("settings", json.object()).put("pins", pins)
  _ = api.request("/editions/{id}", web.Request { method: "PUT", body: :json(body.finish()) })
  pinned = api.get_json<Edition>("/editions/{id}").plan.names()

  withdraw(api, mosaic, pinned[0])
  mended = wait_for(api, id, it => if it.revision == 3 { some(it.plan.names()) } else { none })
  check_repair(pinned, mended, pinned[0])
}

// Orders about as many separate cells as a request has room for, from before any scene was taken.
// Each is then a gap, with a pin of its own among the reasons.
fn order_specks(api: web.Client, mosaic: Str, customer: Str) {
  region = List.filled_by(50_000, at => Speck { x: at * 5 % side, y: at * 5 / side })
  scope = Scope { region, to: "2019-12-31", barred: ["s0"] }
  body = json.object().put("customer", customer).put("scope", scope).finish()
  id = api.post_json<Made>("/mosaics/{mosaic}/editions", body).id
  _ = api.post("/editions/{id}/release", :json(`{"revision":1}`))
  if api.get_json<Edition>("/releases/{id}").gap_cells != region.size {
    panic("the region's cells aren't all gaps")
  }

  pins = api.get_json<Reasons>("/editions/{id}/gaps").dates
  cells = pins.map(pin => pin.area.y * side + pin.area.x).sorted()
  if cells != List.filled_by(region.size, at => at * 5) or pins.any(pin => pin.scene == "s0") {
    panic("the gaps have the wrong pins")
  }

  areas = api.get_json<CustomerReasons>("/releases/{id}/gaps").dates
  if areas != region.map(speck => Area { x: speck.x, y: speck.y }) {
    panic("the customer is given the wrong reasons")
  }
}

fn main() {
  url = settings.url("URL") else panic("URL isn't set")
  var api = web.Client { site: web.site(url), timeout: 2m }, server = start()
  token = api.post_json<Session>("/login", `{"name":"root","password":"a long password"}`).token
  api.auth = web.bearer_from_secret(copy token, url)
  mosaic = api.post_json<Made>("/mosaics", `{"name":"Large","width":512,"height":512}`).id
  register_scenes(api, mosaic)

  customer = api.get_json<Made>("/me").id
  order_specks(api, mosaic, customer)

  draft = json.object().put("customer", customer).finish()
  id = api.post_json<Made>("/mosaics/{mosaic}/editions", draft).id
  _ = api.post("/editions/{id}/release", :json(`{"revision":1}`))
  released = api.get_json<Edition>("/releases/{id}").plan.names()
  faulty = released[0]
  withdraw(api, mosaic, faulty)

  // The release and the withdrawal are really on the disk, and the repair goes on after a crash.
  _ = exec.stop(server, :kill, 0s)
  server = start()
  repair = wait_for(api, id, it => copy it.repaired_by)
  repaired = api.get_json<Edition>("/editions/{repair}").plan.names()
  check_repair(released, repaired, faulty)
  mend_pinned_repair(api, mosaic, repair, repaired)

  if exec.stop(server, :term, 10s) is not :exited(0) { panic("the server didn't stop cleanly") }
}

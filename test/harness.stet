// What the scripts share: starting and stopping the built server, signing in, and its JSON. A
// script runs in an empty folder, with the program's path in PROGRAM and its address in URL.
import exec
import json { Json }
import settings
import web

const password = "a long password"

pub data Area is Json { x: Int, y: Int, width: Int = 1, height: Int = 1 }
pub data Pin is Json { scene: Text, area: Area }
pub data NewMosaic is Json { name: Text = "Square", width: Int, height: Int }
pub data NewScene is Json { name: Text, taken: Text, coverage: List<Area>, cloudy: List<Area> = [] }

// These have just the parts of each reply that a script reads.
data Session is Json { token: Text }
pub data Made is Json { id: Text }
pub data Named is Json { name: Text }
pub data Plan is Json { scenes: List<Named>, rows: List<List<Int?>> }
pub data Edition is Json { plan: Plan, revision: Int, gap_cells: Int, repaired_by: Text? = none }
pub data Summary is Json { id: Text, revision: Int, gap_cells: Int }
pub data Page is Json { items: List<Summary>, next: Text? }
pub data Withdrawn is Json { repairing: List<Text> }
pub data AnalystReasons is Json { dates: List<Pin> }
pub data CustomerReasons is Json { dates: List<Area> }

// The name of each cell's scene, for a plan with no gaps.
pub fn Plan.names(self) -> List<Text> {
  @rows.flat_map(row => row.map(cell => copy @scenes[cell else panic("there's a gap")].name))
}

// Starts the server, with an admin named root, and waits until it says that it's ready.
pub fn start(folder: Setting? = none, memory: Setting? = none) -> exec.Child {
  program = settings.program("PROGRAM") else panic("PROGRAM isn't set")
  var variables: List<exec.EnvVar> = [
    exec.EnvVar { name: "ADMIN_NAME", value: "root" },
    exec.EnvVar { name: "ADMIN_PASSWORD", value: password },
  ]

  if folder is some(name) { variables.push(exec.EnvVar { name: "DATA", value: name }) }
  if memory is some(limit) {
    variables.push(exec.EnvVar { name: "STET_MEMORY", value: limit })
  }

  options = exec.Start {
    output: :pipe,
    error: :inherit,
    overrides: exec.any_environment(),
    settings: variables,
  }

  :started(server) = exec.start(program, options) else panic("the server didn't start")
  if Exec.stream(server, :output)?.next() is none { panic("the server didn't start") }
  server
}

pub fn stop(take server: exec.Child) {
  if exec.stop(server, :term, 10s) is not :exited(0) { panic("the server didn't stop cleanly") }
}

pub fn kill(take server: exec.Child) { _ = exec.stop(server, :kill, 0s) }

// `route` is /login or /join.
pub fn signed_in(route: Url, name: Str) -> web.Client {
  url = settings.url("URL") else panic("URL isn't set")
  var api = web.Client { site: web.site(url), timeout: 2m }
  login = json.object().put("name", name).put("password", password).finish()
  api.auth = web.bearer_from_secret(api.post_json<Session>(route, login).token, url)
  api
}

pub fn posting(body: json.Whole) -> web.Request {
  web.Request { method: "POST", body: :json(body) }
}

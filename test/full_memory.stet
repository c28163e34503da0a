// Withdraws a scene of many editions while the built server's memory is nearly full, which a
// simulated server's never is. It runs as run.stet does.
import exec
import json { Json }
import settings
import tasks
import web

const side = 512

data Session is Json { token: Text }
data Made is Json { id: Text }
data Withdrawn is Json { repairing: List<Text> }
data Summary is Json { id: Text, revision: Int, gap_cells: Int }
data Page is Json { items: List<Summary>, next: Text? }

// Starts the server with this much memory, and waits until it says that it's ready.
fn start(memory: Setting) -> exec.Child {
  program = settings.program("PROGRAM") else panic("PROGRAM isn't set")
  options = exec.Start {
    output: :pipe,
    error: :inherit,
    overrides: exec.any_environment(),
    settings: [
      exec.EnvVar { name: "ADMIN_NAME", value: "root" },
      exec.EnvVar { name: "ADMIN_PASSWORD", value: "a long password" },
      exec.EnvVar { name: "STET_MEMORY", value: memory },
    ],
  }

  :started(server) = exec.start(program, options) else panic("the server didn't start")
  if Exec.stream(server, :output)?.next() is none { panic("the server didn't start") }
  server
}

fn editions(api: web.Client, mosaic: Str) -> List<Summary> {
  var all = List<Summary>(), from = ""
  loop {
    page = api.get_json<Page>("/mosaics/{mosaic}/editions?limit=200&from={from}")
    all += page.items
    from = page.next else return all
  }
}

// Drafts 930 editions, which is about as many as fit, or stops at the first that doesn't.
fn fill_memory(api: web.Client, mosaic: Str) -> List<Text> {
  body = json.object().put("customer", api.get_json<Made>("/me").id).finish()
  draft = web.Request { method: "POST", body: :json(body) }
  for _ in 0..930 {
    if api.send("/mosaics/{mosaic}/editions", draft).status() != 201 { break }
  }

  editions(api, mosaic).map(edition => copy edition.id)
}

fn wait_for_repairs(api: web.Client, mosaic: Str, count: Int) {
  for _ in 0..600 {
    repaired = editions(api, mosaic).count(it => it.revision == 2 and it.gap_cells == side * side)
    if repaired == count { return }
    _ = tasks.sleep(500ms)
  }

  panic("not every draft was repaired")
}

fn main() {
  url = settings.url("URL") else panic("URL isn't set")
  var api = web.Client { site: web.site(url), timeout: 2m }, server = start("1G")
  token = api.post_json<Session>("/login", `{"name":"root","password":"a long password"}`).token
  api.auth = web.bearer_from_secret(copy token, url)
  mosaic = api.post_json<Made>("/mosaics", `{"name":"Large","width":512,"height":512}`).id
  scene = `{"name":"bad","taken":"2026-01-02","coverage":[{"x":0,"y":0,"width":512,"height":512}]}`
  _ = api.post("/mosaics/{mosaic}/scenes", :json(scene))

  drafts = fill_memory(api, mosaic)
  if drafts.size < 600 { panic("only {drafts.size} editions were drafted") }

  why = `{"reason":"striped","margin":0}`
  withdrawn = api.post_json<Withdrawn>("/mosaics/{mosaic}/scenes/bad/withdrawal", why)
  if withdrawn.repairing.sorted() != drafts { panic("the wrong editions are listed") }

  release = web.Request { method: "POST", body: :json(`{"revision":1}`) }
  for id in [drafts[0], drafts[drafts.size - 1]] {
    if api.send("/editions/{id}/release", release).status() != 409 {
      panic("a plan with the withdrawn scene wasn't refused")
    }
  }

  _ = exec.stop(server, :kill, 0s)
  server = start("2G")
  wait_for_repairs(api, mosaic, drafts.size)
  if exec.stop(server, :term, 10s) is not :exited(0) { panic("the server didn't stop cleanly") }
}

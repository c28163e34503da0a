// Withdraws scenes of many editions while the built server's memory is full, or nearly so, which a
// simulated server's never is.
import json
import tasks
import web
import ./harness {
  Area, Made, NewMosaic, NewScene, Page, Summary, Withdrawn, kill, posting, signed_in, start, stop,
}

// An admin's small changes would use up the reserve that a full store keeps.
fn hire_editor() -> web.Client {
  (root, editor) = (signed_in("/login", "root"), signed_in("/join", "eve"))
  promotion = web.Request { method: "PUT", body: :json(`{"role":"editor"}`) }
  _ = root.request("/members/{editor.get_json<Made>("/me").id}/role", promotion)
  editor
}

// A square mosaic whose one scene, `bad`, is clear everywhere.
data Mosaic { id: Text, side: Int }

fn Mosaic.new(api: web.Client, side: Int) -> Mosaic {
  id = api.post_json<Made>("/mosaics", json.encode(NewMosaic { width: side, height: side })).id
  coverage: List<Area> = [Area { x: 0, y: 0, width: side, height: side }]
  scene = NewScene { name: "bad", taken: "2026-01-02", coverage }
  _ = api.post("/mosaics/{id}/scenes", :json(json.encode(scene)))
  Mosaic { id, side }
}

fn Mosaic.editions(self, api: web.Client) -> List<Summary> {
  var all = List<Summary>(), from = ""
  loop {
    page = api.get_json<Page>("/mosaics/{@id}/editions?limit=200&from={from}")
    all += page.items
    from = page.next else return all
  }
}

// Drafts this many editions, or stops at the first that's refused. Returns whether they all fitted.
fn Mosaic.draft(self, api: web.Client, count: Int) -> Bool {
  draft = posting(json.object().put("customer", api.get_json<Made>("/me").id).finish())
  for _ in 0..count {
    if api.send("/mosaics/{@id}/editions", draft).status() != 201 { return false }
  }

  true
}

fn Mosaic.withdraw(self, api: web.Client, drafts: [Summary], has_key: Bool = false) {
  headers: List<(Str, Str)> = if has_key { [("idempotency-key", @id)] } else { [] }
  request = web.Request { method: "POST", body: :json(`{"reason":"striped","margin":0}`), headers }
  reply = api.request("/mosaics/{@id}/scenes/bad/withdrawal", request)
  if json.decode<Withdrawn>(reply.body).repairing != drafts.map(draft => copy draft.id) {
    panic("the wrong editions are listed")
  }
}

fn Mosaic.wait_for_repairs(self, api: web.Client) {
  for _ in 0..600 {
    if @editions(api).all(it => it.revision == 2 and it.gap_cells == @side * @side) { return }
    _ = tasks.sleep(500ms)
  }

  panic("not every draft was repaired")
}

// Starts the server again with enough memory, and waits for the repairs without asking for them.
fn repair_with_room(folder: Setting, api: web.Client, mosaics: [Mosaic]) {
  server = start(folder, "2G")
  for mosaic in mosaics { mosaic.wait_for_repairs(api) }
  stop(server)
}

fn withdraw_from_large_drafts() {
  server = start("large", "1G")
  api = hire_editor()
  mosaic = Mosaic(api, 512)

  // That's about as many as fit, so the last few may not.
  _ = mosaic.draft(api, 930)
  drafts = mosaic.editions(api)
  if drafts.size < 600 { panic("only {drafts.size} editions were drafted") }

  mosaic.withdraw(api, drafts)
  for draft in [drafts[0], drafts[drafts.size - 1]] {
    if api.send("/editions/{draft.id}/release", posting(`{"revision":1}`)).status() != 409 {
      panic("a plan with the withdrawn scene wasn't refused")
    }
  }

  kill(server)
  repair_with_room("large", api, [mosaic])
}

// Adds mosaics until the store refuses even one of those.
fn fill_store(api: web.Client) {
  tiny = posting(json.encode(NewMosaic { width: 1, height: 1 }))
  for _ in 0..200_000 {
    if api.send("/mosaics", tiny).status() == 507 { return }
  }

  panic("the store didn't fill up")
}

// A full store takes only a change that adds about 2 KB, and keeps a reply for a repeat only up to
// about that size. So this tries counts on each side of those limits, up to the whole quota.
fn withdraw_from_any_number() {
  server = start("small", "64M")
  api = hire_editor()
  var mosaics = List<Mosaic>()
  for count in [0, 1, 10, 30, 40, 50, 60, 100, 300, 2_000] {
    for _ in 0..2 {
      mosaic = Mosaic(api, 1)
      if not mosaic.draft(api, count) { panic("a small edition didn't fit") }
      mosaics.push(mosaic)
    }
  }

  drafts = mosaics.map(mosaic => mosaic.editions(api))
  for ballast in [Mosaic(api, 256), Mosaic(api, 64)] { _ = ballast.draft(api, 2_000) }
  for at, mosaic in mosaics {
    fill_store(api)
    mosaic.withdraw(api, drafts[at], has_key: at % 2 == 1)
  }

  kill(server)
  repair_with_room("small", api, mosaics)
}

fn main() {
  withdraw_from_any_number()
  withdraw_from_large_drafts()
}

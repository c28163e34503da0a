// The routes with which customers read the editions that were released to them.
import format
import json { Json }
import server/http { Request, SignedIn }
import server/verbs { Verbs }
import ./access
import ./paging { Page, Wanted }
import ./state { database }
import ./views { Changes, PlanView, Summary }

pub fn add_routes(edit router: http.Router<Text>) {
  router.read("GET /releases", list)
  router.read("GET /releases/:id", show)
}

fn list(caller: SignedIn<Text>, request: Request, wanted: Wanted) -> Page<Summary> {
  now = Clock.now()
  database.read(request, state => {
    rows = state.editions.all_with_key(it => it.released_to, caller.id)
    page = rows.page(
      wanted.from,
      wanted.limit,
      (id, edition) => views.customer_summary(state, id, edition, now),
    )
    Page { items: page.items, next: page.next }
  })
}

data Release is Json { edition: format.Flat<Summary>, plan: PlanView, changes: Changes? }

fn show(caller: SignedIn<Text>, request: Request, id: Str) -> Release {
  now = Clock.now()
  database.read(request, state => {
    edition = access.release_for(state, caller.id, id, now)
    Release {
      edition: format.Flat(views.customer_summary(state, id, edition, now)),
      plan: views.plan(state, edition),
      changes: views.changes(state, edition),
    }
  })
}

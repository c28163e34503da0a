// The routes with which customers read the editions that were released to them. The handlers only
// pass their inputs to the functions that privacy.stet covers, so put any new logic in those.
import format
import json { Json }
import server/http { Request, SignedIn }
import server/store
import server/verbs { Verbs }
import ./access
import ./customer_gaps { CustomerReasons }
import ./edition { Edition }
import ./paging { Page, Wanted }
import ./scope { Scope }
import ./state { database, EditionIndexes, State }
import ./views { Changes, PlanView, Summary }

pub fn add_routes(edit router: http.Router<Text>) {
  router.read("GET /releases", list)
  router.read("GET /releases/:id", show)
  router.read("GET /releases/:id/gaps", show_gaps)
}

fn list(caller: SignedIn<Text>, request: Request, wanted: Wanted) -> Page<Summary> {
  now = Clock.now()
  database.read(request, state => releases(state, caller.id, wanted, now))
}

pub fn releases(state: State, customer: Str, wanted: Wanted, now: Moment) -> Page<Summary> {
  claim every item in result.items {
    state.editions.row(item.id) is some(edition)
      and edition.customer == customer
      and edition.released_at is not none
      and listed(state, item.id, now) == item
  }

  page = released_ids(state.editions, customer, wanted)
  Page { items: page.items.map(id => listed(state, id, now)), next: page.next }
}

type Editions = store.Table<Text, Edition, store.InMemory, EditionIndexes>

// This is given just the one table, so that a proof sees that scenes have no part in it.
fn released_ids(editions: Editions, customer: Str, wanted: Wanted) -> Page<Text> {
  page = editions
    .all_with_key(it => it.released_to, customer)
    .page(wanted.from, wanted.limit, (id, _) => copy id)
  Page { items: page.items, next: page.next }
}

pub fn listed(state: State, id: Str, now: Moment) -> Summary {
  views.customer_summary(state, id, state.editions.get(id) else panic("it was just found"), now)
}

pub data Release is Json {
  edition: format.Flat<Summary>,
  scope: Scope,
  plan: PlanView,
  changes: Changes?,
}

fn show(caller: SignedIn<Text>, request: Request, id: Str) -> Release {
  now = Clock.now()
  database.read(request, state => release(state, caller.id, id, now))
}

pub fn release(state: State, customer: Str, id: Str, now: Moment) -> Release {
  // What's shown is the stored plan of an edition that was released to this customer.
  claim if succeeds {
    state.editions.row(id) is some(edition)
      and edition.customer == customer
      and edition.released_at is not none
      and result.plan.shows(state, edition)
      and result.edition.value.gap_cells == edition.plan.gap_count
      and result.scope == Scope { ..edition.scope.value, barred: none }
  }

  edition = access.release_for(state, customer, id, now)
  Release {
    edition: format.Flat(views.customer_summary(state, id, edition, now)),
    scope: Scope { region: edition.scope.region, from: edition.scope.from, to: edition.scope.to },
    plan: views.plan(state, edition),
    changes: views.changes(state, edition),
  }
}

fn show_gaps(caller: SignedIn<Text>, request: Request, id: Str) -> CustomerReasons {
  now = Clock.now()
  database.read(request, state => release_gaps(state, caller.id, id, now))
}

pub fn release_gaps(state: State, customer: Str, id: Str, now: Moment) -> CustomerReasons {
  // What's explained is the stored plan of an edition that was released to this customer.
  claim if succeeds {
    state.editions.row(id) is some(edition)
      and edition.customer == customer
      and edition.released_at is not none
      and state.brief_for(edition, now) returns brief
      and result.explains(brief, edition.plan)
  }

  edition = access.release_for(state, customer, id, now)
  customer_gaps.explain(state.brief_for(edition, now), edition.plan)
}

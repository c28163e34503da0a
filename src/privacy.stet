// Proves what a customer's replies don't depend on. Each public function makes a reply, changes
// something that's hidden from that customer, and makes it again. Nothing calls them.
//
// A new route that shows a customer a scene or an edition needs a proof of its own here.
import error
import ./brief { Brief }
import ./customer_gaps { CustomerReasons }
import ./edition { Edition }
import ./paging { Wanted }
import ./plan { Plan }
import ./release_routes { Release }
import ./scene { Scene, Withdrawal }
import ./scope { Scope }
import ./state { State }
import ./views { Summary }

// A change to one row, which may add it. An edition that's none is removed.
pub type Secret =
  | scene((Text, Int), Scene)
  | withdrawal((Text, Int), Withdrawal)
  | edition(Text, Edition?)

// What a customer mustn't learn: anything about a scene in another's period, why a scene was
// withdrawn, or anything about a draft, an unreleased repair or another's edition. This calls none
// of the code's own tests, or a mistake there would change the rule too.
fn Secret.is_kept_from(self, customer: Str, state: State, now: Moment) -> Bool {
  match self {
    :scene(key, other) => is_anothers(other, customer, now)
      and is_anothers(state.scenes.get(key) else other, customer, now)
    :withdrawal(key, _) => state.scenes.get(key)?.withdrawal is not none
    :edition(id, other) =>
      not is_released_to(state.editions.get(id), customer) and not is_released_to(other, customer)
  }
}

fn is_anothers(scene: Scene, customer: Str, now: Moment) -> Bool {
  scene.exclusive is some(held) and held.customer != customer and now < held.until
}

fn is_released_to(edition: Edition?, customer: Str) -> Bool {
  edition?.released_at is not none and edition?.customer == customer
}

fn Secret.apply(self, edit state: State) {
  match self {
    :scene(key, other) => state.scenes.put(key, other)
    :withdrawal(key, other) => if state.scenes.get(key) is some(scene) {
      state.scenes.put(key, Scene { ..scene, withdrawal: other })
    }
    :edition(id, some(other)) => state.editions.put(id, other)
    :edition(id, none) => state.editions.remove(id)
  }
}

type Outcome = shown(Release) | refused(error.Error)

fn outcome_of(state: State, customer: Str, id: Str, now: Moment) -> Outcome {
  :shown(release_routes.release(state, customer, id, now) catch refusal {
    return :refused(refusal)
  })
}

// No secret makes a difference to `GET /releases/:id`, or to how it's refused.
pub fn release_keeps_secrets(
  edit state: State,
  customer: Str,
  id: Str,
  now: Moment,
  secret: Secret,
) -> ProofOnly<Bool> fails nothing {
  claim result

  if not secret.is_kept_from(customer, state, now) { return proof_only(true) }
  before = outcome_of(state, customer, id, now)
  secret.apply(edit state)
  after = outcome_of(state, customer, id, now)
  proof_only(identical(before, after))
}

// Nor do the scenes that the customer's own edition bars.
pub fn release_keeps_bars(
  edit state: State,
  customer: Str,
  id: Str,
  now: Moment,
  barred: List<Text>?,
) -> ProofOnly<Bool> fails nothing {
  claim result

  edition = state.editions.get(id) else return proof_only(true)
  before = outcome_of(state, customer, id, now)
  scope = Frozen.of(Scope { ..edition.scope.value, barred })
  state.editions.put(id, Edition { ..edition, scope })
  after = outcome_of(state, customer, id, now)
  proof_only(identical(before, after))
}

type GapsOutcome = shown(CustomerReasons) | refused(error.Error)

fn gaps_outcome_of(state: State, customer: Str, id: Str, now: Moment) -> GapsOutcome {
  :shown(release_routes.release_gaps(state, customer, id, now) catch refusal {
    return :refused(refusal)
  })
}

// `GET /releases/:id/gaps` is refused just when `GET /releases/:id` is, and in the same way.
pub fn gaps_are_refused_alike(state: State, customer: Str, id: Str, now: Moment) -> ProofOnly<Bool>
    fails nothing {
  claim result

  of_gaps = gaps_outcome_of(state, customer, id, now)
  match outcome_of(state, customer, id, now) {
    :shown(_) => proof_only(of_gaps is :shown(_))
    :refused(refusal) => proof_only(of_gaps is :refused(same) and identical(same, refusal))
  }
}

// No secret makes a difference to `GET /releases/:id/gaps`, or to how it's refused.
pub fn gaps_keep_secrets(
  edit state: State,
  customer: Str,
  id: Str,
  now: Moment,
  secret: Secret,
) -> ProofOnly<Bool> fails nothing {
  claim result

  if not secret.is_kept_from(customer, state, now) { return proof_only(true) }
  before = gaps_outcome_of(state, customer, id, now)
  first = brief_of(state, id, now)
  secret.apply(edit state)
  after = gaps_outcome_of(state, customer, id, now)
  second = brief_of(state, id, now)
  if before is :shown(_) and first is some(brief) and second is some(other) {
    prove offer_alike(brief, brief.scenes, other.scenes)
    proof same_offer(brief, other)
    prove identical(brief.on_offer(), other.on_offer())
  }

  proof_only(identical(before, after))
}

fn brief_of(state: State, id: Str, now: Moment) -> Brief? {
  state.brief_for(try state.editions.get(id), now) catch _ { return none }
}

// Nor does what's in a barred or withdrawn scene, or whether there is one, make a difference to a
// customer's reasons, even to how their areas are cut up.
pub fn gaps_depend_on_offer_alone(brief: Brief, scenes: [Scene], stored: Plan) -> ProofOnly<Bool>
    fails nothing {
  claim result

  other = Brief { ..brief, scenes }
  before = customer_gaps.explain(brief, stored)
  after = customer_gaps.explain(other, stored)
  proof same_offer(brief, other)
  proof_only(if offer_alike(brief, brief.scenes, scenes) { identical(before, after) })
}

// Whether two lists differ only in scenes that aren't on offer.
spec fn offer_alike(brief: Brief, these: [Scene], those: [Scene]) -> Bool {
  every at in 0..max(these.size, those.size) {
    identical(these.get(at), those.get(at))
      or (not (these.get(at) is some(this) and brief.is_offered_spec(this))
        and not (those.get(at) is some(that) and brief.is_offered_spec(that)))
  }
}

proof fn same_offer(brief: Brief, other: Brief) {
  require identical(other, Brief { ..brief, scenes: other.scenes })
  claim if offer_alike(brief, brief.scenes, other.scenes) {
    identical(brief.on_offer(), other.on_offer())
  }

  if offer_alike(brief, brief.scenes, other.scenes) {
    same_scenes_offered(brief, brief.scenes, other.scenes)
  }
}

proof fn same_scenes_offered(brief: Brief, these: [Scene], those: [Scene]) {
  require offer_alike(brief, these, those)
  claim identical(
    these.filter(scene => brief.is_offered_spec(scene)),
    those.filter(scene => brief.is_offered_spec(scene)),
  )
  decreases these.size + those.size

  last = max(these.size, those.size) - 1
  if last >= 0 {
    same_scenes_offered(brief, these[..min(last, these.size)], those[..min(last, those.size)])
  }
}

// No secret about a scene makes a difference to any page of `GET /releases`.
pub fn page_keeps_secrets(
  edit state: State,
  customer: Str,
  wanted: Wanted,
  now: Moment,
  secret: Secret,
) -> ProofOnly<Bool> fails nothing {
  claim result

  if secret is :edition(_, _) or not secret.is_kept_from(customer, state, now) {
    return proof_only(true)
  }

  before = release_routes.releases(state, customer, wanted, now)
  secret.apply(edit state)
  after = release_routes.releases(state, customer, wanted, now)
  proof_only(identical(before, after))
}

// What `GET /releases` says of an edition, on whichever page has it, or none if it isn't listed.
fn entry(state: State, customer: Str, id: Str, now: Moment) -> Summary? {
  claim (result is not none)
    == (state.editions.rows_with(it => it.released_to, customer).get(id) is not none)

  if not is_released_to(state.editions.get(id), customer) { return none }
  release_routes.listed(state, id, now)
}

// A proof can't see where the store ends a page once the table has changed. So this shows that no
// secret makes a difference to which editions are in the list, or to what it says of each.
pub fn list_keeps_secrets(
  edit state: State,
  customer: Str,
  id: Str,
  now: Moment,
  secret: Secret,
) -> ProofOnly<Bool> fails nothing {
  claim result

  if not secret.is_kept_from(customer, state, now) { return proof_only(true) }
  before = entry(state, customer, id, now)
  secret.apply(edit state)
  after = entry(state, customer, id, now)
  proof_only(identical(before, after))
}

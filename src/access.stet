// Who may do what. A route names the lowest role that may call it, and higher roles may too.
import error
import json { Json }
import server/http
import server/verbs
import ./edition { Edition }
import ./state { State }

pub table Role | level: Int {
  customer     | 0
  analyst      | 1
  editor       | 2
  admin        | 3
}

pub Role is Json

// The level of an admin whom ADMIN_NAME added. An admin may change the role of anyone below their
// own level, and no Role gives this one, so these admins outrank all others and can't be demoted.
pub const founder_level = Role.admin.level + 1

pub fn Role.at_level(level: Int) -> Role {
  if level == founder_level { return :admin }
  Role.all.first_where(role => role.level == level) else panic("only a Role's level is ever saved")
}

pub type Analyst = verbs.HasRole<Text, 1>
pub type Editor = verbs.HasRole<Text, 2>
pub type Admin = http.Staff<Text>

// Returns an edition for its customer to read. A draft, or someone else's edition, gets 404.
pub fn release_for(state: State, customer: Str, id: Str, now: Moment) -> Edition {
  claim if succeeds {
    result.customer == customer and result.released_at is not none
  }

  // None of its scenes is in another customer's exclusive period.
  claim if succeeds {
    every number in result.plan.scenes {
      if state.scenes.row((result.mosaic, Int(number)))?.exclusive is some(held) {
        held.customer == customer or held.until <= now
      }
    }
  }

  edition = state.edition(id)
  if edition.customer != customer or not edition.is_released() { fail error.not_found() }

  // Its release checked this too, but the clock may have been fast then.
  embargoes = edition.plan.scenes.map(
    number => not state.scene(edition.mosaic, number).is_permitted(customer, now)
  )
  if embargoes.has(true) {
    fail error.conflict("This edition can't be shown yet.", code: "embargoed")
  }

  edition
}

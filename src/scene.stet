// A satellite scene, and who may use it.
import json { Json }
import time
import ./grid { CellSet, max_side }

const name_characters = ascii_set_where(c => c.is_letter() or c.is_digit() or c is '_' | '-' | '.')

// A name goes in a path as it is.
pub type SceneName = Text
  where 1 <= it.size <= 100 and it[0] != '.' and it.bytes.all(c => name_characters.has(c)),
    "must be 1 to 100 letters, digits, dots, hyphens or underscores, and not begin with a dot"

// `customer` is a member's id.
pub data Exclusivity is Json { customer: Text, until: Moment }

pub type Margin = Int where 0 <= it < max_side
pub type Reason = Text where 1 <= it.size <= 2_000

// A repair may also change cells that are up to `margin` away from the scene's, diagonals included.
pub data Withdrawal is Json { reason: Reason, margin: Margin }

// The cells that a scene covers are either clear or cloudy. They're shared, since every read of a
// scene would otherwise copy them.
pub data Scene {
  name: SceneName,
  taken: time.Date,
  clear: Frozen<CellSet>,
  cloudy: Frozen<CellSet>,
  exclusive: Exclusivity? = none,
  withdrawal: Withdrawal? = none,
}

pub fn Scene.covered_cells(self) -> Int { @clear.size() + @cloudy.size() }

// The share of its coverage that's cloudy, rounded down.
pub fn Scene.cloud_percent(self) -> Int {
  if @cloudy.size() == 0 { 0 } else { 100 * @cloudy.size() / @covered_cells() }
}

pub fn Scene.is_permitted(self, customer: Str, now: Moment) -> Bool {
  exclusive = @exclusive else return true
  exclusive.customer == customer or exclusive.until <= now
}

// Whether it may go into a plan for this customer.
pub fn Scene.is_available(self, customer: Str, now: Moment) -> Bool {
  @withdrawal is none and @is_permitted(customer, now)
}

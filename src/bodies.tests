// What the server's tests send to draft an edition. A field that's none is left out. These aren't
// the server's own types, so they can hold what it refuses, and a change to its JSON fails a test.
import json { Json }
import ./grid { Area }

pub data SettingsBody is Json {
  age_weight: Int? = none,
  cloud_weight: Int? = none,
  seam_weight: Int? = none,
  min_patch: Int? = none,
}

pub data ScopeBody is Json {
  region: List<Area>? = none,
  from: Text? = none,
  to: Text? = none,
  barred: List<Text>? = none,
}

pub data PinBody is Json { scene: Text, area: Area }

pub data DraftBody is Json {
  customer: Text,
  settings: SettingsBody?,
  scope: ScopeBody?,
  pins: List<PinBody>,
}

pub data RedraftBody is Json {
  revision: Int,
  settings: SettingsBody,
  scope: ScopeBody?,
  pins: List<PinBody>,
}

pub const unsmoothed = SettingsBody { seam_weight: 0, min_patch: 1 }
pub const smooth = SettingsBody { seam_weight: 10_000, min_patch: 4 }
pub const summer = ScopeBody { from: "2026-06-01", to: "2026-08-31" }

// The top row's cells from one x to another.
pub fn span(first: Int, last: Int) -> Area { Area { x: first, y: 0, width: last - first + 1 } }

// A pin in the top row, of one cell unless it goes `through` another.
pub fn pin(scene: Str, x: Int, through: Int? = none) -> PinBody {
  PinBody { scene, area: span(x, through else x) }
}

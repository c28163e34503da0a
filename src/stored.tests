// Builds a State and its editions by hand, for the tests that need no server.
import ./brief { Settings }
import ./drawing { plan_of }
import ./edition { Edition }
import ./grid { Grid }
import ./scene { Scene }
import ./state { Mosaic, State }

// A State whose one mosaic, "m", has these scenes.
pub fn state_with(width: Int, height: Int, scenes: [Scene]) -> State {
  var state = State {}
  state.mosaics.insert("m", Mosaic { name: "Alps", grid: Grid { width, height } })
  for scene in scenes { state.add_scene("m", scene) }
  state
}

// A draft for mosaic "m", whose plan is drawn as in drawing.tests.
pub fn edition_of(picture: Str, customer: Str = "ann") -> Edition {
  Edition { mosaic: "m", customer, settings: Settings {}, pins: [], plan: plan_of(picture) }
}

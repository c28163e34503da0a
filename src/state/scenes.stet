// Reading mosaics, and reading and adding their scenes.
part of state

// A draft has to weigh all of a mosaic's scenes, so these quotas bound its time.
const max_scenes = 5_000
const max_covered_cells = 20_000_000

pub fn State.mosaic(self, id: Str) -> Mosaic { error.found(@mosaics.get(id)) }

// A scene's number is its position in this list.
pub fn State.scenes_of(self, mosaic: Str) -> List<Scene> {
  claim every number: Int { result.get(number) == @scenes.row((mosaic, number)) }

  rows = @scenes.all().under(mosaic).to_list()
  for at, row in rows {
    if row.0.1 != at {
      panic("a mosaic's scenes are numbered from 0, with none missing")
    }
  }

  rows.map(row => row.1)
}

pub fn State.scene(self, mosaic: Str, number: Int) -> Scene {
  @scenes.get((mosaic, number)) else panic("a scene is never removed")
}

pub fn State.find_scene(self, mosaic: Str, name: Str) -> (Int, Scene)? {
  ((_, number), scene) = try @scenes.find(it => it.name, (mosaic, name))
  (number, scene)
}

pub fn State.add_scene(edit self, mosaic: Str, scene: Scene) {
  // It's stored just as it was registered, under a new number.
  claim if succeeds {
    number = (old self).scenes_of(mosaic).size
    (old @scenes).row((mosaic, number)) is none and @scenes.row((mosaic, number)) == scene
  }

  if @find_scene(mosaic, scene.name) is not none {
    fail error.conflict("This mosaic already has a scene with that name.", code: "name_taken")
  }

  earlier = @scenes_of(mosaic)
  covered_cells = earlier.sum(other => other.covered_cells()) + scene.covered_cells()
  if earlier.size >= max_scenes or covered_cells > max_covered_cells {
    fail error.conflict("This mosaic has no room for that scene.", code: "over_quota")
  }

  @scenes.insert((mosaic, earlier.size), scene)
}

pub fn State.brief(
  self,
  mosaic: Str,
  customer: Str,
  settings: Settings,
  scope: Scope,
  now: Moment,
) -> Brief {
  claim succeeds == (@mosaics.row(mosaic) is not none)
  claim if succeeds {
    result.customer == customer
      and result.settings == settings
      and result.bounds.scope == scope
      and result.now == now
      and @mosaics.row(mosaic)?.grid == result.grid
      and every number: Int { result.scenes.get(number) == @scenes.row((mosaic, number)) }
  }

  grid = @mosaic(mosaic).grid
  bounds = Bounds(grid, scope)
  Brief { grid, scenes: @scenes_of(mosaic), customer, now, settings, bounds }
}

// The brief with an edition's own customer, settings and scope.
pub fn State.brief_for(self, edition: Edition, now: Moment) -> Brief {
  claim succeeds == (@mosaics.row(edition.mosaic) is not none)
  claim if succeeds {
    result.customer == edition.customer
      and result.settings == edition.settings
      and result.bounds.scope == edition.scope.value
      and result.now == now
      and @mosaics.row(edition.mosaic)?.grid == result.grid
      and every number: Int {
        result.scenes.get(number) == @scenes.row((edition.mosaic, number))
      }
  }

  @brief(edition.mosaic, edition.customer, edition.settings, edition.scope, now)
}

// The routes with which analysts register and withdraw scenes.
import error
import format
import json { Json }
import time
import server/http { Created, Reply, Request, Response }
import server/saved_state { Tx }
import server/verbs { Verbs }
import ./access { Analyst }
import ./grid { Area, Grid }
import ./paging { Page, Wanted }
import ./scene { Exclusivity, Scene, SceneName, Withdrawal }
import ./state { database, State }
import ./withdrawals

pub fn add_routes(edit router: http.Router<Text>) {
  // This is room to list every cell of the largest grid by itself.
  router.with(http.Options { max_body: 16 << 20, cpu: 2s }, group => {
    group.write("POST /mosaics/:id/scenes", register)
  })

  router.read("GET /mosaics/:id/scenes", list)
  router.read("GET /mosaics/:id/scenes/:name", show)
  router.write("POST /mosaics/:id/scenes/:name/withdrawal", withdraw)
}

data Summary is Json {
  name: Text,
  taken: time.Date,
  covered_cells: Int,
  cloud_percent: Int,
  exclusive: Exclusivity?,
  withdrawal: Withdrawal?,
}

fn summary(scene: Scene) -> Summary {
  Summary {
    name: scene.name,
    taken: scene.taken,
    covered_cells: scene.covered_cells(),
    cloud_percent: scene.cloud_percent(),
    exclusive: scene.exclusive,
    withdrawal: scene.withdrawal,
  }
}

data NewScene is Json {
  name: SceneName,
  taken: time.Date,
  coverage: List<Area>,
  cloudy: List<Area> = [],
  exclusive: Exclusivity? = none,
}

fn NewScene.on(self, grid: Grid) -> Scene {
  // The clear cells are exactly those that were registered as covered, and not as cloudy.
  claim if succeeds {
    every cell: u32 {
      result.clear.cells.has(cell)
        == (cell < grid.size()
          and grid.is_in_any(@coverage, cell)
          and not grid.is_in_any(@cloudy, cell))
    }
  }

  claim if succeeds {
    every cell: u32 {
      result.cloudy.cells.has(cell) == (cell < grid.size() and grid.is_in_any(@cloudy, cell))
    }
  }

  claim if succeeds {
    result.name == @name
      and result.taken == @taken
      and result.exclusive == @exclusive
      and result.withdrawal is none
  }

  claim succeeds
    == (@coverage.size > 0
      and every area in @coverage + @cloudy {
        area.x + area.width <= grid.width and area.y + area.height <= grid.height
      }
      and every cell in 0..grid.size() {
        if grid.is_in_any(@cloudy, cell) { grid.is_in_any(@coverage, cell) }
      })

  error.check(not @coverage.is_empty(), "A scene has to cover at least one cell.")
  error.check(@coverage.all(area => grid.contains(area)), "The coverage goes outside the grid.")
  error.check(@cloudy.all(area => grid.contains(area)), "A cloudy area goes outside the grid.")
  (is_covered, is_cloudy) = (grid.mask(@coverage), grid.mask(@cloudy))

  // A stray cloud probably has the wrong coordinates, so the real one would count as clear.
  cloudy = grid.cells_where(cell => is_cloudy[cell])
  error.check(cloudy.cells.all(cell => is_covered[cell]), "A cloudy cell is outside the coverage.")

  Scene {
    name: @name,
    taken: @taken,
    clear: Frozen.of(grid.cells_where(cell => is_covered[cell] and not is_cloudy[cell])),
    cloudy: Frozen.of(cloudy),
    exclusive: @exclusive,
  }
}

fn register(analyst: Analyst, request: Request, id: Str, new: NewScene) -> Response {
  scene = database.read(request, state => new.on(state.mosaic(id).grid))
  database.write(request, analyst.caller, (state, tx) => {
    error.check(scene.taken <= time.date(tx.now), "A scene can't be taken in the future.")
    if scene.exclusive is some(exclusive) {
      error.check(tx.members.get(exclusive.customer) is not none, "There's no such customer.")
    }

    state.add_scene(id, scene)
    Created(summary(scene)).respond()
  })
}

fn list(_: Analyst, request: Request, id: Str, wanted: Wanted) -> Page<Summary> {
  database.read(request, state => {
    _ = state.mosaic(id)
    page = state.scenes.all().under(id).page(wanted.from, wanted.limit, (_, row) => summary(row))
    Page { items: page.items, next: page.next }
  })
}

data Details is Json { scene: format.Flat<Summary>, clear: List<Area>, cloudy: List<Area> }

fn show(_: Analyst, request: Request, id: Str, name: Str) -> Details {
  database.read(request, state => {
    grid = state.mosaic(id).grid
    (_, scene) = error.found(state.find_scene(id, name))
    Details {
      scene: format.Flat(summary(scene)),
      clear: grid.areas(scene.clear),
      cloudy: grid.areas(scene.cloudy),
    }
  })
}

data Withdrawn is Json { repairing: List<Text> }

// A full store may have no room to keep a long reply for a repeat of the request, so a second try
// does without that.
fn withdraw(analyst: Analyst, request: Request, id: Str, name: Str, why: Withdrawal) -> Response {
  database.write(
    request,
    analyst.caller,
    (state, tx) => stop_scene(edit state, edit tx, id, name, why),
  ) catch error.Error { status: 507, .. } {
    database.change(analyst.caller, (state, tx) => stop_scene(edit state, edit tx, id, name, why))
  }
}

fn stop_scene(edit state: State, edit tx: Tx, id: Str, name: Str, why: Withdrawal) -> Response {
  tx.allow_when_full()  // A faulty scene has to be stopped even if its repairs have to wait.
  repairing = withdrawals.withdraw(edit state, id, name, why, tx.now)
  http.json_of(202, Withdrawn { repairing })
}

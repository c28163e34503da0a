// How editions are shown. A plan names only its own scenes, by their places in its own list, so it
// says nothing about the mosaic's others.
import json { Json }
import time
import ./brief { Source }
import ./edition { Edition }
import ./grid { Area, Grid }
import ./plan { Plan }
import ./scene { SceneName }
import ./scope { region_mask }
import ./state { State }

pub type Status = draft | released

pub data Summary is Json {
  id: Text,
  mosaic: Text,
  customer: Text,
  status: Status,
  revision: Int,
  gap_cells: Int,
  withdrawn_scenes: List<Text>,
  released_at: Moment?,
  repairs: Text?,
  repaired_by: Text?,
}

fn Summary.new(id: Str, edition: Edition, withdrawn_scenes: [Text], repaired_by: Text?) -> Summary {
  Summary {
    id,
    mosaic: edition.mosaic,
    customer: edition.customer,
    status: if edition.is_released() { :released } else { :draft },
    revision: edition.revision,
    gap_cells: edition.plan.gap_count,
    withdrawn_scenes,
    released_at: edition.released_at,
    repairs: edition.repairs,
    repaired_by,
  }
}

pub fn summary(state: State, id: Str, edition: Edition) -> Summary {
  withdrawn = state.withdrawn_scenes(edition).map(scene => copy scene.name)
  Summary(id, edition, withdrawn, state.repair_of(id).map(found => copy found.0))
}

// A customer doesn't hear of a repair until it's released to them. Nor do they hear of a scene in
// another customer's period, which their edition has only if the clock has been set back.
pub fn customer_summary(state: State, id: Str, edition: Edition, now: Moment) -> Summary {
  flags = edition.plan.scenes.map(number => {
    scene = state.scene(edition.mosaic, number)
    if scene.withdrawal is not none and scene.is_permitted(edition.customer, now) {
      some(copy scene.name)
    } else {
      none
    }
  })

  repaired_by = match state.repair_of(id) {
    some((repair_id, repair)) if repair.is_released() and repair.customer == edition.customer =>
      some(copy repair_id)
    else => none
  }

  Summary(id, edition, present(flags), repaired_by)
}

fn present(names: [SceneName?]) -> List<Text> { names.filter_map(name => copy name) }

pub data SourceView is Json { name: Text, taken: time.Date }

// `rows[y][x]` is a position in `scenes`, or null for a cell of `gaps` or `outside`.
pub data PlanView is Json {
  scenes: List<SourceView>,
  rows: List<List<Int?>>,
  gaps: List<Area>,
  outside: List<Area>,
}

// Whether a reader of this view would find the edition's stored plan.
pub spec fn PlanView.shows(self, state: State, edition: Edition) -> Bool {
  grid = state.mosaics.row(edition.mosaic)?.grid else return false
  numbers = edition.plan.scenes
  @draws(grid, edition.scope.region, edition.plan)
    and @scenes.size == numbers.size
    and every at, shown in @scenes {
      state.scenes.row((edition.mosaic, Int(numbers[at]))) is some(scene)
        and shown.name == scene.name
        and shown.taken == scene.taken
    }
}

spec fn PlanView.draws(self, grid: Grid, region: List<Area>?, stored: Plan) -> Bool {
  cells = stored.cells.value
  @rows.size == grid.height
    and every y, row in @rows {
      row.size == grid.width and every x, position in row {
        cells.get(y * grid.width + x) is some(source) and match position {
          some(at) => source is not none and stored.scenes.get(at) == source
          none => source is none
        }
      }
    }
    and every cell in 0..grid.size() {
      is_outside = region is some(areas) and not grid.is_in_any(areas, cell)
      grid.is_in_any(@gaps, cell) == (cells.get(cell) is some(none) and not is_outside)
        and grid.is_in_any(@outside, cell) == is_outside
    }
}

// This is given just the scope's region, so that a proof sees that its bars have no part in it.
fn PlanView.new(grid: Grid, region: List<Area>?, stored: Plan, scenes: [SourceView]) -> PlanView {
  claim result.draws(grid, region, stored) and result.scenes == scenes

  var positions = Map<u16, Int>()
  for at, number in stored.scenes {
    invariant every listed, position in positions { stored.scenes.get(position) == listed }

    positions[number] = at
  }

  rows = List.filled_by(grid.height, y => List.filled_by(grid.width, x => {
    stored.cells[grid.cell(x, y)].map(
      number => positions.get(number) else panic("a plan lists each scene that it uses")
    )
  }))

  is_inside = region_mask(grid, region)
  gaps = grid.cells_where(cell => stored.cells[cell] is none and is_inside[cell])
  outside = grid.cells_where(cell => not is_inside[cell])
  PlanView { scenes, rows, gaps: grid.areas(gaps), outside: grid.areas(outside) }
}

pub fn plan(state: State, edition: Edition) -> PlanView {
  claim if succeeds { result.shows(state, edition) }

  scenes = edition.plan.scenes.map(number => {
    scene = state.scene(edition.mosaic, number)
    SourceView { name: scene.name, taken: scene.taken }
  })

  PlanView(state.mosaic(edition.mosaic).grid, edition.scope.region, edition.plan, scenes)
}

// How a repair differs from its original. The holes are those of its cells that are now gaps.
pub data Changes is Json { cells: List<Area>, holes: List<Area> }

fn Changes.new(grid: Grid, was: [Source], now: [Source]) -> Changes {
  require was.size == now.size == grid.size()
  claim every cell in 0..grid.size() {
    grid.is_in_any(result.cells, cell) == (now[cell] != was[cell])
      and grid.is_in_any(result.holes, cell) == (was[cell] is not none and now[cell] is none)
  }

  Changes {
    cells: grid.areas(grid.cells_where(cell => now[cell] != was[cell])),
    holes: grid.areas(grid.cells_where(cell => now[cell] != was[cell] and now[cell] is none)),
  }
}

pub fn changes(state: State, edition: Edition) -> Changes? {
  claim if succeeds and state.mosaics.row(edition.mosaic) is some(mosaic) {
    match state.stored_original(edition) {
      some(original) => result == Changes(mosaic.grid, original.cells, edition.plan.cells)
      none => result is none
    }
  }

  original = state.original_plan(edition) else return none
  Changes(state.mosaic(edition.mosaic).grid, original.cells, edition.plan.cells)
}

// How editions are shown. A plan names only its own scenes, by their places in its own list, so it
// says nothing about the mosaic's others.
import json { Json }
import time
import ./edition { Edition }
import ./grid { Area }
import ./state { State }

pub type Status = draft | released

pub data Summary is Json {
  id: Text,
  mosaic: Text,
  customer: Text,
  status: Status,
  revision: Int,
  gap_cells: Int,
  withdrawn_scenes: List<Text>,
  released_at: Moment?,
  repairs: Text?,
  repaired_by: Text?,
}

pub fn summary(state: State, id: Str, edition: Edition) -> Summary {
  Summary {
    id,
    mosaic: edition.mosaic,
    customer: edition.customer,
    status: if edition.is_released() { :released } else { :draft },
    revision: edition.revision,
    gap_cells: edition.plan.gap_count,
    withdrawn_scenes: state.withdrawn_scenes(edition).map(scene => copy scene.name),
    released_at: edition.released_at,
    repairs: edition.repairs,
    repaired_by: state.repair_of(id).map(found => copy found.0),
  }
}

// A customer doesn't hear of a repair until it's released.
pub fn customer_summary(state: State, id: Str, edition: Edition) -> Summary {
  var shown = summary(state, id, edition)
  if state.repair_of(id) is some((_, repair)) and not repair.is_released() {
    shown.repaired_by = none
  }

  shown
}

pub data SourceView is Json { name: Text, taken: time.Date }

// `rows[y][x]` is a position in `scenes`, or null for a gap.
pub data PlanView is Json { scenes: List<SourceView>, rows: List<List<Int?>>, gaps: List<Area> }

pub fn plan(state: State, edition: Edition) -> PlanView {
  (grid, cells) = (state.mosaic(edition.mosaic).grid, edition.plan.cells)
  var scenes = List<SourceView>(), positions = Map<u16, Int>()
  for number in edition.plan.scenes {
    scene = state.scene(edition.mosaic, number)
    positions[number] = scenes.size
    scenes.push(SourceView { name: scene.name, taken: scene.taken })
  }

  rows = cells.value.chunks(grid.width).map(row => row.map(source => source.map(number => {
    positions.get(number) else panic("a plan lists each scene that it uses")
  })))

  PlanView { scenes, rows, gaps: grid.areas(grid.cells_where(cell => cells[cell] is none)) }
}

// How a repair differs from its original. The holes are those of its cells that are now gaps.
pub data Changes is Json { cells: List<Area>, holes: List<Area> }

pub fn changes(state: State, edition: Edition) -> Changes? {
  original = state.original_plan(edition) else return none
  (grid, was, now) = (state.mosaic(edition.mosaic).grid, original.cells, edition.plan.cells)
  Changes {
    cells: grid.areas(grid.cells_where(cell => now[cell] != was[cell])),
    holes: grid.areas(grid.cells_where(cell => now[cell] != was[cell] and now[cell] is none)),
  }
}

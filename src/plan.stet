// An assembly plan: the source of every cell of a grid. A cell with none is a gap if it's in the
// edition's region, and is otherwise outside.
import server/store
import ./brief { Brief, Source }
import ./pins { Pin }
import ./scope { Bounds }

// `scenes` and `gap_count` sum up the cells, so that lists and withdrawals needn't read them all.
pub type Plan {
  pub readonly cells: Frozen<List<Source>>,
  pub readonly scenes: List<u16>,
  pub readonly gap_count: Size,
}

pub Plan is store.Row, Equal

pub fn Plan.new(take cells: List<Source>, bounds: Bounds) -> Plan {
  claim result.cells.value == old cells

  // `scenes` has each scene that's in use, once, and no others.
  claim every source in result.cells.value {
    if source is some(number) { result.scenes.has(number) }
  }

  claim every number in result.scenes { result.cells.value.has(some(number)) }
  claim every at in 1..result.scenes.size { result.scenes[at - 1] < result.scenes[at] }

  claim result.counts_gaps(bounds)

  scenes = Set.of(cells.filter_map(source => source)).keys().sorted()
  var gap_count = 0
  for cell, source in cells {
    if source is none and bounds.has_cell(cell) { gap_count += 1 }
  }

  Plan { cells: Frozen.of(cells), scenes, gap_count }
}

pub spec fn Plan.counts_gaps(self, bounds: Bounds) -> Bool {
  @gap_count == range_list(0, @cells.size).count(cell => is_gap(bounds, @cells, cell))
}

pub spec fn is_gap(bounds: Bounds, cells: [Source], cell: Int) -> Bool {
  cells.get(cell) is some(none) and bounds.scope.has_cell(bounds.grid, cell)
}

pub fn Plan.is_valid(self, brief: Brief) -> Bool {
  claim result
    == (@cells.size == brief.grid.size() and every cell in 0..@cells.size {
      if @cells[cell] is some(number) { brief.is_usable_spec(number, cell) }
    })

  for cell, source in @cells.value {
    if source is some(number) and not brief.is_usable(number, cell) { return false }
  }

  @cells.size == brief.grid.size()
}

// Whether there's no imagery outside the region and no barred scene, and a scene from outside the
// dates only where it's pinned, or where the `original` that this repairs has it.
pub spec fn Plan.is_in_scope(self, brief: Brief, chosen: [Pin], original: Plan?) -> Bool {
  scope = brief.bounds.scope
  every cell, source in @cells.value {
    if source is some(number) {
      brief.scenes.get(number) is some(scene)
        and scope.has_cell(brief.grid, cell)
        and not scope.bars(scene.name)
        and (scope.has_date(scene.taken)
          or pins.is_pinned(brief.grid, chosen, cell, number)
          or (original is some(released) and released.cells.get(cell) == some(source)))
    }
  }
}

pub fn Plan.keeps_to_scope(self, brief: Brief, chosen: [Pin], original: Plan?) -> Bool {
  claim if result { @is_in_scope(brief, chosen, original) }

  pinned = pins.by_cell(brief.grid, chosen) catch _ { return false }
  for cell, source in @cells.value {
    scene = brief.scenes.get(source else continue) else return false
    if not brief.bounds.has_cell(cell) or brief.bounds.bars(scene) { return false }
    if brief.bounds.has_date(scene.taken) or pinned[cell] == source { continue }
    released = original else return false
    if released.cells[cell] != source { return false }
  }

  true
}

// An assembly plan: the source of every cell of a grid.
import server/store
import ./brief { Brief, Source }

// `scenes` and `gap_count` sum up the cells, so that lists and withdrawals needn't read them all.
pub type Plan {
  pub readonly cells: Frozen<List<Source>>,
  pub readonly scenes: List<u16>,
  pub readonly gap_count: Size,
}

pub Plan is store.Row, Equal

pub fn Plan.new(take cells: List<Source>) -> Plan {
  claim result.cells.value == old cells

  // `scenes` has each scene that's in use, once, and no others.
  claim every source in result.cells.value {
    if source is some(number) { result.scenes.has(number) }
  }

  claim every number in result.scenes { result.cells.value.has(some(number)) }
  claim every at in 1..result.scenes.size { result.scenes[at - 1] < result.scenes[at] }

  claim result.gap_count == result.cells.value.count_of(none)

  scenes = Set.of(cells.filter_map(source => source)).keys().sorted()
  gap_count = cells.count(source => source is none)
  Plan { cells: Frozen.of(cells), scenes, gap_count }
}

pub fn Plan.is_valid(self, brief: Brief) -> Bool {
  claim result
    == (@cells.size == brief.grid.size() and every cell in 0..@cells.size {
      if @cells[cell] is some(number) { brief.could_supply(number, cell) }
    })

  for cell, source in @cells.value {
    if source is some(number) and not brief.is_usable(number, cell) { return false }
  }

  @cells.size == brief.grid.size()
}

// An edition's scope: the region, the dates and the scenes that it's kept to.
import json { Json }
import time
import ./grid { Area, Grid }
import ./scene { Scene }

// A scope as its editor gave it. A part that's none restricts nothing.
pub data Scope is Json {
  region: List<Area>? = none,
  from: time.Date? = none,
  to: time.Date? = none,
  barred: List<Text>? = none,  // the names of scenes
}

pub spec fn Scope.has_cell(self, grid: Grid, cell: Int) -> Bool {
  region = @region else return true
  grid.is_in_any(region, cell)
}

pub spec fn Scope.has_date(self, date: time.Date) -> Bool {
  if @from is some(from) and date < from { return false }
  if @to is some(to) and date > to { return false }
  true
}

pub spec fn Scope.bars(self, name: Text) -> Bool { @barred is some(names) and names.has(name) }

pub fn Scope.days_outside(self, date: time.Date) -> Int {
  if @from is some(from) and date < from { return time.days_between(date, from) }
  if @to is some(to) and date > to { return time.days_between(to, date) }
  0
}

// Returns whether each cell is in the region, which has to be inside the grid.
pub fn region_mask(grid: Grid, region: List<Area>?) -> List<Bool> {
  grid.mask(region else return List.filled(grid.size(), true))
}

// A scope on its grid, which answers for a cell or a scene without searching the scope's lists.
pub type Bounds {
  pub readonly grid: Grid,
  pub readonly scope: Scope,
  is_inside: List<Bool>,
  barred: Set<Text>,
}
  claim @is_inside.size == @grid.size()
  claim every cell, is_in in @is_inside { is_in == @scope.has_cell(@grid, cell) }
  claim every name: Text { @barred.has(name) == @scope.bars(name) }

pub fn Bounds.new(grid: Grid, scope: Scope) -> Bounds {
  claim result.grid == grid and result.scope == scope

  is_inside = region_mask(grid, scope.region)
  Bounds { grid, scope, is_inside, barred: Set.of(scope.barred else []) }
}

pub fn Bounds.has_cell(self, cell: Int) -> Bool {
  claim result == @scope.has_cell(@grid, cell)

  @is_inside[cell]
}

pub fn Bounds.has_date(self, date: time.Date) -> Bool {
  claim result == @scope.has_date(date)

  (@scope.from else date) <= date <= (@scope.to else date)
}

pub fn Bounds.bars(self, scene: Scene) -> Bool {
  claim result == @scope.bars(scene.name)

  @barred.has(scene.name)
}

// Whether two scopes have the same cells, dates and barred scenes, however they're written.
pub spec fn Scope.is_like(self, other: Scope, grid: Grid) -> Bool {
  @from == other.from
    and @to == other.to
    and every cell in 0..grid.size() { @has_cell(grid, cell) == other.has_cell(grid, cell) }
    and every name: Text { @bars(name) == other.bars(name) }
}

pub fn Bounds.matches(self, other: Scope) -> Bool {
  claim result == @scope.is_like(other, @grid)

  theirs = Bounds(@grid, other)
  @scope.from == other.from
    and @scope.to == other.to
    and @is_inside == theirs.is_inside
    and @barred == theirs.barred
}

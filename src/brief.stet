// What a plan is drafted from: the scenes, who it's for, and what its editor cares about.
import json { Json }
import time
import ./grid { Grid }
import ./scene { Scene }
import ./scope { Bounds }

// The number of the scene that supplies a cell, or none for a gap or a cell outside the region.
pub type Source = u16?

pub type Weight = Int where 0 <= it <= 10_000
pub type PatchSize = Int where 1 <= it <= 1_000

pub data Settings is Json {
  age_weight: Weight = 1,    // what a cell costs for each day of its scene's age
  cloud_weight: Weight = 1,  // what it costs for each percent of its scene that's cloudy
  seam_weight: Weight = 20,  // what each edge between cells of two scenes costs
  min_patch: PatchSize = 4,  // A patch with fewer cells is smoothed away, if it can be.
}

pub data Brief {
  grid: Grid,
  scenes: List<Scene>,
  customer: Text,
  now: Moment,
  settings: Settings,
  bounds: Bounds,
} where bounds.grid == grid

// Each of the next four rules is written twice. The half whose name ends in `_spec` is the rule as
// claims use it, and the other is the code, which is proved to agree. A spec calls none of the code
// that it judges, so that one slip can't change both.

// Whether a scene is clear at a cell, and open to the customer, whatever the scope is.
pub spec fn Brief.is_usable_spec(self, number: Int, cell: Int) -> Bool {
  scene = @scenes.get(number) else return false
  is_reserved = scene.exclusive is some(held) and held.customer != @customer and @now < held.until
  scene.withdrawal is none and not is_reserved and any clear in scene.clear.cells { clear == cell }
}

pub fn Brief.is_usable(self, number: u16, cell: Int) -> Bool {
  claim result == @is_usable_spec(number, cell)

  @scenes.get(number) is some(scene)
    and scene.is_available(@customer, @now)
    and scene.clear.has(cell)
}

// A pin may ignore the scope's dates, but not its region or its bars.
pub spec fn Brief.may_pin_spec(self, number: Int, cell: Int) -> Bool {
  @is_usable_spec(number, cell)
    and @bounds.scope.has_cell(@grid, cell)
    and not @bounds.scope.bars(@scenes[number].name)
}

pub fn Brief.may_pin(self, number: u16, cell: Int) -> Bool {
  claim result == @may_pin_spec(number, cell)

  @is_usable(number, cell) and @bounds.has_cell(cell) and not @bounds.bars(@scenes[number])
}

// Whether a scene can supply a cell without a pin.
pub spec fn Brief.may_use_spec(self, number: Int, cell: Int) -> Bool {
  @may_pin_spec(number, cell) and @bounds.scope.has_date(@scenes[number].taken)
}

pub fn Brief.may_use(self, number: u16, cell: Int) -> Bool {
  claim result == @may_use_spec(number, cell)

  @may_pin(number, cell) and @bounds.has_date(@scenes[number].taken)
}

// Whether a scene is on offer to the customer, whatever its date.
pub spec fn Brief.is_offered_spec(self, scene: Scene) -> Bool {
  is_reserved = scene.exclusive is some(held) and held.customer != @customer and @now < held.until
  scene.withdrawal is none and not is_reserved and not @bounds.scope.bars(scene.name)
}

fn Brief.is_offered(self, scene: Scene) -> Bool {
  claim result == @is_offered_spec(scene)

  scene.is_available(@customer, @now) and not @bounds.bars(scene)
}

// The same brief with just the scenes that are on offer to its customer, whatever their dates. That
// renumbers them, so a plan's or a pin's numbers mean nothing in it.
pub fn Brief.on_offer(self) -> Brief {
  claim identical(result, Brief { ..self, scenes: result.scenes })
  claim result.scenes == @scenes.filter(scene => @is_offered_spec(scene))

  Brief { ..self, scenes: @scenes.filter(scene => @is_offered(scene)) }
}

pub spec fn Brief.are_inside(self, is_free: [Bool]) -> Bool {
  every cell in 0..is_free.size {
    if is_free[cell] { @bounds.scope.has_cell(@grid, cell) }
  }
}

// What each stage of planning may do: give free cells to scenes that can supply them.
pub spec fn Brief.allows(self, is_free: [Bool], before: [Source], after: [Source]) -> Bool {
  before.size == after.size == is_free.size and every cell in 0..after.size {
    after[cell] == before[cell]
      or (is_free[cell] and after[cell] is some(number) and @may_use_spec(number, cell))
  }
}

// Whether a scene may be chosen for cells that aren't pinned to it.
pub fn Brief.is_candidate(self, scene: Scene) -> Bool {
  scene.is_available(@customer, @now) and @bounds.has_date(scene.taken) and not @bounds.bars(scene)
}

// What one cell of each scene costs.
pub fn Brief.prices(self) -> List<Int> {
  today = time.date(@now)
  @scenes.map(scene => {
    days_old = time.days_between(scene.taken, today)
    @settings.age_weight * days_old + @settings.cloud_weight * scene.cloud_percent()
  })
}

// A key that orders scenes which are otherwise equal: the newer, and then the first registered. No
// two scenes have the same one.
pub fn Brief.tie_break(self, number: Int) -> (Int, Int) {
  (-@scenes[number].taken.day_number(), number)
}

// The candidates, cheapest first.
pub fn Brief.ranking(self) -> List<u16> {
  claim every number in result { number < @scenes.size and @is_candidate(@scenes[number]) }

  claim every number in 0..@scenes.size {
    if @is_candidate(@scenes[number]) { result.has(u16(number)) }
  }

  prices = @prices()
  List
    .filled_by(@scenes.size, number => u16(number))
    .filter(number => @is_candidate(@scenes[number]))
    .sorted_by(number => (prices[number], @tie_break(number)))
}

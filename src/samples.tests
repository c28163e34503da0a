// Small generated drafting problems, and slow, plain ways to judge their plans.
import random
import ./brief { Brief, Settings, Source }
import ./drawing { brief_for, days_ago, drawn, scoped, today, withdrawn }
import ./grid { Area }
import ./scene { Exclusivity, Scene }
import ./scope { Scope }

pub const width = 5
pub const size = 20

pub type Sky = clear | also_clear | cloudy | uncovered
pub type Few = Int where 0 <= it <= 12
pub type Number = Int where 0 <= it < 4   // one of a sample's scenes
pub type Narrow = Int where 0 <= it <= 2  // a margin

// Whose exclusive period a scene is in. Plans are for Ann, as today begins.
pub type Holder = nobody | ann | bo | bo_until_today

fn Holder.exclusivity(self) -> Exclusivity? {
  match self {
    :nobody => none
    :ann => Exclusivity { customer: "ann", until: today.start_of_day() + 24h }
    :bo => Exclusivity { customer: "bo", until: today.start_of_day() + 24h }
    :bo_until_today => Exclusivity { customer: "bo", until: today.start_of_day() }
  }
}

pub data SampleScene { days_old: Few, sky: [Sky; size], holder: Holder }

pub data Sample {
  scenes: [SampleScene; 4],
  age_weight: Few,
  is_cloud_weighed: Bool,
  seam_weight: Few,
}

// A sample with many seams that matter. A generated one tends to have plain skies and low weights.
pub fn Sample.speckled(seed: u64) -> Sample {
  var rng = random.new(seed)
  var scenes = [SampleScene { days_old: 0, sky: [:clear; size], holder: :nobody }; 4]
  for edit scene in scenes {
    scene.days_old = rng.below(13)
    for edit sky in scene.sky { sky = Sky.all[rng.below(3)] }
  }

  Sample { scenes, age_weight: 1, is_cloud_weighed: rng.below(2) == 0, seam_weight: rng.below(13) }
}

pub fn Sample.brief(self) -> Brief {
  scenes = List.filled_by(4, number => {
    scene = @scenes[number]
    marks = scene.sky.map(sky => match sky {
      :cloudy => "~"
      :uncovered => "."
      else => "#"
    })

    picture = marks.chunks(width).map(row => row.join("")).join(" ")
    Scene { ..drawn("{number}", scene.days_old, picture), exclusive: scene.holder.exclusivity() }
  })

  settings = Settings {
    age_weight: @age_weight,
    cloud_weight: if @is_cloud_weighed { 1 } else { 0 },
    seam_weight: @seam_weight,
  }

  brief_for(width, size / width, scenes, settings)
}

pub fn Sample.is_clear(self, number: Int, cell: Int) -> Bool {
  @scenes[number].sky[cell] is :clear | :also_clear
}

pub fn Sample.is_usable(self, number: Int, cell: Int) -> Bool {
  @is_clear(number, cell) and @scenes[number].holder is not :bo
}

pub fn touch(a: Int, b: Int) -> Bool {
  (a % width - b % width).abs() + (a / width - b / width).abs() == 1
}

// The cells that join up with `start`, through those that belong.
pub fn joined(start: Int, belongs: fn(Int) -> Bool) -> List<Int> {
  var found: List<Int> = [start]
  for _ in 0..size {
    for cell in 0..size {
      if belongs(cell) and found.any(other => touch(cell, other)) { found.push_unique(cell) }
    }
  }

  found
}

// A plan's cost, as README.md gives it.
pub fn Sample.cost(self, plan: [Source]) -> Int {
  var total = 0
  for cell, source in plan {
    scene = @scenes[source else continue]
    total += @age_weight * scene.days_old
    if @is_cloud_weighed {
      total += 100 * scene.sky.count(sky => sky is :cloudy)
        / scene.sky.count(sky => sky is not :uncovered)
    }

    for other in 0..cell {
      if touch(cell, other) and plan[other] is not none and plan[other] != source {
        total += @seam_weight
      }
    }
  }

  total
}

// Gives each cell the first scene that's usable there, however dear.
pub fn Sample.first_fit(self) -> List<Source> {
  List.filled_by(size, cell => [0, 1, 2, 3].first_where(n => @is_usable(n, cell)).map(n => u16(n)))
}

// A scope for a sample. Its region is every cell that isn't cut.
pub data Order {
  is_cut: [Bool; size] = [false; size],
  oldest: Int? = none,
  newest: Int? = none,
  barred: Int? = none,
}

// Each part is as likely to be left out as not, and seldom rules out everything.
pub fn Order.new(seed: u64) -> Order {
  var rng = random.new(seed), order = Order {}
  if rng.below(2) == 0 {
    for _ in 0..8 { order.is_cut[rng.below(size)] = true }
  }

  if rng.below(2) == 0 { order.oldest = 6 + rng.below(6) }
  if rng.below(2) == 0 { order.newest = 1 + rng.below(6) }
  if rng.below(2) == 0 { order.barred = rng.below(4) }
  order
}

pub fn Order.scope(self) -> Scope {
  inside = List.filled_by(size, cell => cell).filter(cell => not @is_cut[cell])
  Scope {
    region: if inside.size == size { none } else { inside.map(cell => area_at(cell)) },
    from: @oldest.map(days => days_ago(days)),
    to: @newest.map(days => days_ago(days)),
    barred: if @barred is some(number) { ["{number}"] } else { none },
  }
}

pub fn area_at(cell: Int) -> Area { Area { x: cell % width, y: cell / width } }

pub fn Order.days_outside(self, scene: SampleScene) -> Int {
  if @oldest is some(oldest) and scene.days_old > oldest { return scene.days_old - oldest }
  if @newest is some(newest) and scene.days_old < newest { return newest - scene.days_old }
  0
}

pub fn Order.may_pin(self, sample: Sample, number: Int, cell: Int) -> Bool {
  sample.is_usable(number, cell) and not @is_cut[cell] and @barred != number
}

pub fn Order.may_use(self, sample: Sample, number: Int, cell: Int) -> Bool {
  @may_pin(sample, number, cell) and @days_outside(sample.scenes[number]) == 0
}

// The label of each area that has the cell.
pub fn labels_at(listed: [(Text, Area)], cell: Int) -> List<Text> {
  listed
    .filter(((_, area)) => {
      area.x <= cell % width < area.x + area.width and area.y <= cell / width < area.y + area.height
    })
    .map(found => copy found.0)
}

// The brief for an order, once some of the sample's scenes have been withdrawn.
pub fn brief_now(sample: Sample, order: Order, is_withdrawn: [Bool; 4]) -> Brief {
  var brief = scoped(sample.brief(), order.scope())
  for number, edit scene in brief.scenes {
    if is_withdrawn[number] { scene = withdrawn(scene, 0) }
  }

  brief
}

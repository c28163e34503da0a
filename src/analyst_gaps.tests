import time
import server/scenarios { move_clock }
import ./bodies { ScopeBody, pin, summer, unsmoothed }
import ./brief { Source }
import ./clients { id_of, sign_up, with_server }
import ./drawing { brief_for, days_ago, drawn, in_2026, plan_of, scoped, today, withdrawn }
import ./edition { fresh_plan }
import ./pins { Pin }
import ./repair
import ./samples { Few, Narrow, Number, Order, Sample, area_at, brief_now, labels_at, size }
import ./scene { Exclusivity }
import ./scope { Scope }
import ./studio { Studio, columns_at, open_studio }

// Drafts an edition for summer, which then has a gap of each kind.
fn with_every_reason(bobs_until: Moment) -> (Studio, Text) {
  (studio, ann) = (open_studio(7, 1), id_of(sign_up("ann")))
  studio.add("may", in_2026("05-29"), "##.....")
  studio.add("sep", in_2026("09-03"), ".#.....")
  studio.add("oct", in_2026("10-01"), "#......")
  studio.add("hazy", in_2026("07-01"), ".##....")
  studio.add("bobs", in_2026("07-01"), "..##...", Exclusivity {
    customer: id_of(sign_up("bob")),
    until: bobs_until,
  })

  studio.add("wet", in_2026("07-01"), "...~~..")
  studio.add("bad", in_2026("07-01"), ".....#.")
  _ = studio.withdraw("bad", 0)
  id = studio.draft(ann, unsmoothed, ScopeBody { ..summer, barred: ["hazy"] })
  expect studio.picture(id) == "......."

  studio.add("late", in_2026("07-15"), "......#")
  (studio, id)
}

test "each gap has its reason, and the pins under `dates` fill theirs" with scenarios {
  with_server(() => {
    (studio, id) = with_every_reason(time.Date { year: 2099, month: 1, day: 1 }.start_of_day())
    shown = studio.gaps(id)
    expect columns_at(shown, "available") == [6] and columns_at(shown, "barred") == [2]
    expect columns_at(shown, "exclusive") == [3] and columns_at(shown, "cloudy") == [4]
    expect columns_at(shown, "uncovered") == [5]

    offered = [pin("may", 0), pin("sep", 1)]
    expect shown.json_at("dates") == json.encode(offered)
    expect studio.redraft(id, 1, unsmoothed, pins: offered).status() == 200
    expect studio.picture(id) == "ms....l"
    expect studio.gaps("nope").status() == 404
  })
}

test "a release's reasons follow the periods and withdrawals as they are now" with scenarios {
  with_server(() => {
    (studio, id) = with_every_reason(today.start_of_day() + 24h)
    expect studio.release(id).status() == 200
    move_clock(24h)
    _ = studio.withdraw("wet", 0)
    shown = studio.gaps(id)
    expect columns_at(shown, "available") == [2, 3, 6] and columns_at(shown, "uncovered") == [4, 5]
  })
}

test "a repair's pins under `dates` stop at its margin, so the one for its hole can be used"
    with scenarios {
  margin = each(0, 1)
  with_server(() => {
    (studio, ann) = (open_studio(4, 1), id_of(sign_up("ann")))
    studio.add("june", in_2026("06-15"), "#...")
    studio.add("dec", in_2026("12-01"), "####")
    id = studio.publish(ann, unsmoothed, summer)
    _ = studio.withdraw("june", margin)
    repair = studio.repair_of(id)

    (within, beyond) = (pin("dec", 0, through: margin), pin("dec", margin + 1, through: 3))
    expect studio.gaps(repair).json_at("dates") == json.encode([within, beyond])
    expect studio.redraft(repair, 1, unsmoothed, pins: [beyond]).text_at("error")
      == "outside_repair"
    expect studio.redraft(repair, 1, unsmoothed, pins: [within]).status() == 200
    expect studio.picture(repair) == if margin == 0 { "d..." } else { "dd.." }
  })
}

test "a repair with two margins has a pin for each, and one for the cells between" with scenarios {
  with_server(() => {
    (studio, ann) = (open_studio(7, 1), id_of(sign_up("ann")))
    studio.add("p", in_2026("06-15"), "#......")
    studio.add("q", in_2026("06-15"), "......#")
    studio.add("dec", in_2026("12-01"), "#######")
    id = studio.publish(ann, scope: summer)
    for (name, margin) in [("p", 1), ("q", 0)] {
      _ = studio.withdraw(name, margin)
      studio.wait_for_repairs()
    }

    repair = studio.repair_of(id)
    offered = [pin("dec", 0, through: 1), pin("dec", 6), pin("dec", 2, through: 5)]
    expect studio.gaps(repair).json_at("dates") == json.encode(offered)
    expect studio.redraft(repair, 2, pins: offered[..2]).status() == 200
    expect studio.picture(repair) == "dd....d"
  })
}

test "a gap's pin is the scene fewest days outside the dates, then the newer, then the first" {
  scenes = [
    drawn("a", 12, "###."),
    drawn("b", 8, ".##."),
    drawn("c", 8, ".###"),
    drawn("d", 11, "..#."),
    drawn("e", 1, "####"),
  ]

  brief = scoped(brief_for(4, 1, scenes), Scope { from: days_ago(10), to: days_ago(10) })
  expect explain(brief, plan_of("...."), none).dates.map(pin => "{pin.scene}{pin.area.x}").join(" ")
    == "a0 b1 c3 d2"
}

// What README.md says of a gap, given the scenes that haven't been withdrawn.
fn plain_reason(sample: Sample, order: Order, live: [Int], cell: Int) -> Text {
  if live.any(number => order.may_use(sample, number, cell)) { return "available" }
  nearest = live.filter(number => order.may_pin(sample, number, cell)).min_by(number => {
    (order.days_outside(sample.scenes[number]), sample.scenes[number].days_old, number)
  })

  if nearest is some(number) { return "dates {number}" }
  if live.any(number => sample.is_usable(number, cell)) { return "barred" }
  if live.any(number => sample.is_clear(number, cell)) { return "exclusive" }
  if live.any(number => sample.scenes[number].sky[cell] is :cloudy) {
    "cloudy"
  } else {
    "uncovered"
  }
}

// A reason for each area that has the cell.
fn AnalystReasons.listing(self, cell: Int) -> List<Text> {
  listed: List<(Text, Area)> = @available.map(area => ("available", area))
    + @dates.map(pin => ("dates {pin.scene}", pin.area))
    + @barred.map(area => ("barred", area))
    + @exclusive.map(area => ("exclusive", area))
    + @cloudy.map(area => ("cloudy", area))
    + @uncovered.map(area => ("uncovered", area))
  labels_at(listed, cell)
}

test "every gap is listed once, with its true reason, and no other cell is" (
  sample: Sample,
  order_seed: u64,
  is_withdrawn: [Bool; 4],
  is_supplied: [Bool; size],
) {
  order = Order(order_seed)
  brief = brief_now(sample, order, is_withdrawn)
  cells = List<Source>.filled_by(size, cell => if is_supplied[cell] { 0 } else { none })
  reasons = explain(brief, Plan(cells, brief.bounds), none)
  live = [0, 1, 2, 3].filter(number => not is_withdrawn[number])
  for cell in 0..size {
    is_gap = not is_supplied[cell] and not order.is_cut[cell]
    expect reasons.listing(cell)
      == if is_gap { [plain_reason(sample, order, live, cell)] } else { [] }
  }
}

// Whether an editor could plan a repair again with just this pin. A sample's scenes are named by
// their numbers.
fn accepts(brief: Brief, released: Plan, scene: Str, area: Area) -> Bool {
  chosen = Pin { area, scene: u16(scene.to_int() else panic("that's a number")) }
  _ = repair.mend(brief, released, released, [chosen]) catch _ { return false }
  true
}

test "a repair takes each pin under `dates` whole or in no part, and takes any that covers a hole" (
  sample: Sample,
  oldest: Few,
  faulty: Number,
  margin: Narrow,
) {
  var brief = scoped(sample.brief(), Order { oldest }.scope())
  released = fresh_plan(brief, [])
  brief.scenes[faulty] = withdrawn(brief.scenes[faulty], margin)
  repaired = repair.mend(brief, released, released, [])

  (reasons, uncut) = (explain(brief, repaired, released), explain(brief, repaired, none))
  for cell in 0..size { expect reasons.listing(cell) == uncut.listing(cell) }
  for pin in reasons.dates {
    is_accepted = accepts(brief, released, pin.scene, pin.area)
    for cell in 0..size {
      if labels_at([(pin.scene, pin.area)], cell).is_empty() { continue }
      expect accepts(brief, released, pin.scene, area_at(cell)) == is_accepted
      if released.cells[cell] is not none { expect is_accepted }
    }
  }
}

import ./brief { Settings }
import ./drawing { brief_for, drawn, picture_of, plan_of, withdrawn }
import ./grid { Area }

fn mended(brief: Brief, original: Str, current: Str, kept_pins: [Pin] = []) -> Text {
  plan = mend(brief, plan_of(original), plan_of(current), kept_pins)
  picture_of(brief, plan.cells)
}

// Scene c has come since the plan was made, and is better than a everywhere.
fn with_margin(margin: Int) -> Brief {
  scenes = [
    drawn("a", 300, "###.### ####### #######"),
    withdrawn(drawn("b", 9, "...#... ....... ......."), margin),
    drawn("c", 1, "####### ####### #######"),
  ]

  brief_for(7, 3, scenes, Settings { min_patch: 1 })
}

const flawed = "aaabaaa aaaaaaa aaaaaa."

test "a repair takes better imagery and fills gaps only within its margin" {
  expect mended(with_margin(0), flawed, flawed) == "aaacaaa aaaaaaa aaaaaa."
  expect mended(with_margin(1), flawed, flawed) == "aacccaa aacccaa aaaaaa."
  expect mended(with_margin(511), flawed, flawed) == "ccccccc ccccccc ccccccc"
}

test "a repair keeps a pin in its margin" {
  pin = Pin { area: Area { x: 2, y: 0 }, scene: 0 }
  expect mended(with_margin(1), flawed, flawed, [pin]) == "aaaccaa aacccaa aaaaaa."
}

test "a cell that nothing else can supply becomes a gap" {
  brief = brief_for(4, 1, [drawn("a", 9, "###~"), withdrawn(drawn("b", 1, "..##"), 1)])
  expect mended(brief, "aabb", "aabb") == "aaa."
}

test "withdrawing a replacement doesn't spread the repair past the first margin" {
  var brief = with_margin(1)
  brief.scenes[2] = withdrawn(brief.scenes[2], 3)
  brief.scenes.push(drawn("d", 2, "####### ####### #######"))
  expect mended(brief, flawed, "aacccaa aacccaa aaaaaa.") == "aadddaa aadddaa aaaaaa."
}

type Spot = Int where 0 <= it < 63
type Reach = Int where 0 <= it <= 9

test "the margins are exactly the squares around the affected cells" (
  spots: [(Spot, Bool); 4],
  margins: [Reach; 2],
) {
  scenes = [0, 1].map(at => withdrawn(drawn("s", 1, "#"), margins[at])) + [drawn("s", 1, "#")]
  var cells = List<Source>.filled(63, 2)
  for (spot, is_first) in spots {
    cells[spot] = if is_first { 0 } else { 1 }
  }

  var expected = List.filled(63, false)
  for (spot, _) in spots {
    margin = margins[cells[spot] else panic("it was just set")]
    for y in max(spot / 9 - margin, 0)..=min(spot / 9 + margin, 6) {
      for x in max(spot % 9 - margin, 0)..=min(spot % 9 + margin, 8) { expected[y * 9 + x] = true }
    }
  }

  expect margin_mask(brief_for(9, 7, scenes), cells) == expected
}

import ./brief { Settings, Source }
import ./drawing { brief_for, cells_of, drawn, picture_of }
import ./samples { Few, Sample, joined, size }

fn reduced(brief: Brief, picture: Str) -> Text {
  var cells = cells_of(picture)
  reduce(brief, List.filled(cells.size, true), edit cells)
  picture_of(brief, cells)
}

test "a fresher patch stays only while it saves as much as its seams cost" {
  scenes = [drawn("a", 16, "#### #### ####"), drawn("b", 1, ".... .##. ....")]
  inset = "aaaa abba aaaa"  // It saves 2 * 15, and has 6 seams.
  expect reduced(brief_for(4, 3, scenes, Settings { seam_weight: 5 }), inset) == inset
  expect reduced(brief_for(4, 3, scenes, Settings { seam_weight: 6 }), inset) == "aaaa aaaa aaaa"
}

test "a seam moves to where it's shorter" {
  scenes = [drawn("a", 1, "###. ##.. ###."), drawn("b", 2, "..## ..## ..##")]
  expect reduced(brief_for(4, 3, scenes), "aaab aabb aaab") == "aabb aabb aabb"
}

test "the end of one row doesn't touch the start of the next" {
  scenes = [drawn("a", 1, "..# ..."), drawn("b", 2, "..# #..")]
  expect reduced(brief_for(3, 2, scenes), "..a b..") == "..a b.."
}

test "the cost never rises, and ends where no takeover would lower it" (
  sample: Sample,
  is_fixed: [Bool; size],
) {
  var cells = sample.first_fit()
  reduce(sample.brief(), is_fixed.map(it => not it), edit cells)
  cost = sample.cost(cells)
  expect cost <= sample.cost(sample.first_fit())

  for number in 0..4 {
    for start in 0..size {
      if is_fixed[start] or not sample.is_usable(number, start) { continue }
      part = joined(start, cell => {
        not is_fixed[cell] and sample.is_usable(number, cell) and cells[cell] == cells[start]
      })

      var other = copy cells
      for cell in part { other[cell] = u16(number) }
      expect sample.cost(other) >= cost
    }
  }
}

test "one scene takes over from several at once, to heal the seams between them" {
  scenes = [drawn("a", 1, "##.. ##.."), drawn("b", 1, "..## ..##"), drawn("c", 2, "#### ####")]
  halves = "aabb aabb"  // It saves 8, and has 2 seams.
  expect reduced(brief_for(4, 2, scenes, Settings { seam_weight: 4 }), halves) == halves
  expect reduced(brief_for(4, 2, scenes, Settings { seam_weight: 5 }), halves) == "cccc cccc"
}

test "a plan never costs more than if one scene had every free cell that it can supply" (
  seed: u64,
  fixed: Few,
) {
  sample = Sample.speckled(seed)
  var cells = sample.first_fit()
  reduce(sample.brief(), List.filled_by(size, cell => cell != fixed), edit cells)
  for number in 0..4 {
    plainer = List<Source>.filled_by(size, cell => {
      if sample.is_usable(number, cell) and cell != fixed { u16(number) } else { cells[cell] }
    })

    expect sample.cost(cells) <= sample.cost(plainer)
  }
}

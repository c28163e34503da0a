import ./brief { Settings }
import ./drawing { brief_for, cells_of, drawn, grid_of, picture_of }
import ./samples { Few, Sample, joined, size, touch }
import ./scene { Scene }

fn smoothed(scenes: [Scene], min_patch: Int, picture: Str) -> Text {
  grid = grid_of(picture)
  brief = brief_for(grid.width, grid.height, scenes, Settings { min_patch })
  var cells = cells_of(picture)
  absorb_small_patches(brief, List.filled(cells.size, true), edit cells)
  picture_of(brief, cells)
}

test "a patch is smoothed away only if it's under the minimum" {
  scenes = [drawn("a", 900, "#### ####"), drawn("b", 1, ".##. ....")]
  expect smoothed(scenes, 2, "abba aaaa") == "abba aaaa"
  expect smoothed(scenes, 3, "abba aaaa") == "aaaa aaaa"
}

test "a small patch stays if it fills a cloud's hole" {
  scenes = [drawn("a", 1, "#~## ####"), drawn("b", 9, ".#.. ....")]
  expect smoothed(scenes, 4, "abaa aaaa") == "abaa aaaa"
}

test "a small patch goes to the cheapest neighbor" {
  scenes = [drawn("a", 9, "###.."), drawn("b", 1, "..#.."), drawn("c", 5, "..###")]
  expect smoothed(scenes, 2, "aabcc") == "aaccc"
}

test "a patch that had to stay is tried again when its neighbor changes" {
  scenes = [drawn("a", 1, "#...."), drawn("b", 1, ".#..."), drawn("c", 9, "#####")]
  expect smoothed(scenes, 2, "abccc") == "ccccc"
}

test "large patches stay, and no small one is left that a neighbor could take" (
  sample: Sample,
  min_patch: Few,
  fixed: Few,
) {
  var brief = sample.brief(), cells = sample.first_fit()
  brief.settings.min_patch = min_patch + 1
  before = copy cells
  absorb_small_patches(brief, List.filled_by(size, cell => cell != fixed), edit cells)

  for start in 0..size {
    if joined(start, cell => before[cell] == before[start]).size > min_patch {
      expect cells[start] == before[start]
    }

    patch = joined(start, cell => cells[cell] == cells[start])
    if cells[start] is none or patch.size > min_patch or patch.has(fixed) { continue }
    for beside in 0..size {
      if cells[beside] is some(heir) and not patch.has(beside) and touch(start, beside) {
        expect not patch.all(cell => sample.is_usable(heir, cell))
      }
    }
  }
}

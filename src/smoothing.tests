import tasks
import ./brief { Settings }
import ./drawing { brief_for, cells_of, drawn, grid_of, picture_of }
import ./grid { Grid }
import ./samples { Few, Sample, joined, size, touch }
import ./scene { Scene }

fn smoothed(scenes: [Scene], min_patch: Int, picture: Str) -> Text {
  grid = grid_of(picture)
  brief = brief_for(grid.width, grid.height, scenes, Settings { min_patch })
  var cells = cells_of(picture)
  absorb_small_patches(brief, List.filled(cells.size, true), edit cells)
  picture_of(brief, cells)
}

test "a patch is smoothed away only if it's under the minimum" {
  scenes = [drawn("a", 900, "#### ####"), drawn("b", 1, ".##. ....")]
  expect smoothed(scenes, 2, "abba aaaa") == "abba aaaa"
  expect smoothed(scenes, 3, "abba aaaa") == "aaaa aaaa"
}

test "a small patch stays if it fills a cloud's hole" {
  scenes = [drawn("a", 1, "#~## ####"), drawn("b", 9, ".#.. ....")]
  expect smoothed(scenes, 4, "abaa aaaa") == "abaa aaaa"
}

test "a small patch goes to the cheapest neighbor" {
  scenes = [drawn("a", 9, "###.."), drawn("b", 1, "..#.."), drawn("c", 5, "..###")]
  expect smoothed(scenes, 2, "aabcc") == "aaccc"
}

test "a patch that had to stay is tried again when its neighbor changes" {
  scenes = [drawn("a", 1, "#...."), drawn("b", 1, ".#..."), drawn("c", 9, "#####")]
  expect smoothed(scenes, 2, "abccc") == "ccccc"
}

test "large patches stay, and no small one is left that a neighbor could take" (
  sample: Sample,
  min_patch: Few,
  fixed: Few,
) {
  var brief = sample.brief(), cells = sample.first_fit()
  brief.settings.min_patch = min_patch + 1
  before = copy cells
  absorb_small_patches(brief, List.filled_by(size, cell => cell != fixed), edit cells)

  for start in 0..size {
    if joined(start, cell => before[cell] == before[start]).size > min_patch {
      expect cells[start] == before[start]
    }

    patch = joined(start, cell => cells[cell] == cells[start])
    if cells[start] is none or patch.size > min_patch or patch.has(fixed) { continue }
    for beside in 0..size {
      if cells[beside] is some(heir) and not patch.has(beside) and touch(start, beside) {
        expect not patch.all(cell => sample.is_usable(heir, cell))
      }
    }
  }
}

test "a small patch goes to the neighbor that costs least in all, then the newer, then the first" (
  seed: u64,
  is_age_weighed: Bool,
  cell: Few,
) {
  sample = Sample { ..Sample.speckled(seed), age_weight: if is_age_weighed { 1 } else { 0 } }
  var cells = sample.first_fit()
  beside = List.filled_by(size, it => it).filter(it => touch(cell, it)).filter_map(it => cells[it])
  if cells[cell] is none or beside.any(number => cells[cell] == number) { return }

  heir = beside.filter(number => sample.is_usable(number, cell)).min_by(number => {
    cost =
      sample.cost(List.filled_by(size, it => if it == cell { some(number) } else { cells[it] }))
    (cost, sample.scenes[number].days_old, number)
  })

  wanted = heir else cells[cell]
  absorb_small_patches(sample.brief(), List.filled_by(size, it => it == cell), edit cells)
  expect cells[cell] == wanted
}

const length = 500

type Place = Int where 0 <= it < length

// A layout that's hard to smooth. Its first lane is a strip that's too small to stay, and its last
// two are a field that's large enough. Between them is a fringe, where each cell has a scene of its
// own. The field can take each of those, and their scenes cover the strip, apart from the `cloud`.
//
// A strip that `is_growing` begins as single cells too, and each can take over all those before it.
data Fringed {
  cloud: Place?,
  is_growing: Bool = false,
  is_upright: Bool = false,
  is_mirrored: Bool = false,
}

fn Fringed.grid(self) -> Grid {
  if @is_upright { Grid { width: 4, height: length } } else { Grid { width: length, height: 4 } }
}

// A cell's lane, and its place along that.
fn Fringed.locate(self, cell: Int) -> (Int, Int) {
  (x, y) = @grid().position(cell)
  (lane, place) = if @is_upright { (x, y) } else { (y, x) }
  (lane, if @is_mirrored { length - 1 - place } else { place })
}

fn Fringed.scene(self, days_old: Int, is_clear: pure fn((Int, Int)) -> Bool) -> Scene {
  clear = @grid().cells_where(cell => is_clear(@locate(cell)))
  Scene { ..drawn("s", days_old, "#"), clear: Frozen.of(clear) }
}

// Fails if smoothing is slow, since the largest grid has room for 128 of these layouts. A test
// measures CPU time in steps, so the limit is the same on every machine.
fn Fringed.smoothed_in_time(self) -> List<Source> {
  fringe = List.filled_by(length, own => @scene(9, ((lane, place)) => {
    (lane == 0 and place != @cloud) or (lane == 1 and place == own)
  }))

  field = @scene(90, ((lane, _)) => lane > 0)
  strip = List.filled_by(length, last => @scene(1, ((lane, place)) => lane == 0 and place <= last))
  Grid { width, height } = @grid()
  brief = brief_for(width, height, fringe + [field] + strip, Settings { min_patch: 2 * length })
  tasks.isolated(limits: tasks.Limits { cpu: :total(500ms) }, () => {
    var cells = List<Source>.filled_by(4 * length, cell => match @locate(cell) {
      (0, place) => u16(length + 1 + if @is_growing { place } else { length - 1 })
      (1, place) => u16(place)
      else => u16(length)
    })

    absorb_small_patches(brief, List.filled(cells.size, true), edit cells)
    cells
  })
}

test "a strip that its many neighbors can nearly take doesn't hold up smoothing" {
  cells = Fringed { cloud: length - 1 }.smoothed_in_time()
  expect cells.count(source => source == u16(length)) == 3 * length
}

test "smoothing is quick however a patch with many neighbors lies or grows" (layout: Fringed) {
  cells = layout.smoothed_in_time()

  // No cell is left by itself, except under the cloud, where its neighbors may not reach.
  for cell, source in cells {
    if layout.locate(cell) != (0, layout.cloud else -1) {
      expect layout.grid().neighbors(cell).any(side => side is some(at) and cells[at] == source)
    }
  }
}

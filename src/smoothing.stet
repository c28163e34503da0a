// Smooths away small patches, whatever that costs.
import ./brief { Brief, Source }
import ./patch { Finder, Patch }

// Hands each patch of under `min_patch` cells to a scene beside it that can supply all of it. A
// patch stays if there's no such scene, or if any of its cells isn't free.
//
// This ends because each handover leaves fewer patches.
pub fn absorb_small_patches(brief: Brief, is_free: [Bool], edit cells: List<Source>) {
  require is_free.size == cells.size
  claim brief.allows(is_free, old cells, cells)

  prices = brief.prices()
  var finder = Finder(brief.grid), agenda = Agenda(cells.size)
  var ruled_out = List<List<u16>>.filled(cells.size, [])
  while agenda.next() is some(start) {
    number = cells[start] else continue
    patch = finder.patch_at(start, cell => cells[cell] == number and not agenda.is_settled(cell))
    is_staying = patch.cells.size >= brief.settings.min_patch
      or not patch.cells.all(cell => is_free[cell])
      or patch.border.any(edge => cells[edge.outside] == number)  // It has joined a settled patch.
    agenda.mark(patch.cells, if is_staying { :settled } else { :seen })
    if is_staying { continue }

    heir = best_heir(brief, prices, cells, patch, edit ruled_out) else continue
    patch.paint(heir, edit cells)
    agenda.revisit(start)
    for edge in patch.border { agenda.revisit(edge.outside) }
  }
}

// The scene beside a patch that can take all of it at the least cost.
//
// `ruled_out` has the scenes that each cell has turned away. A patch only grows, so one that can't
// take it now never will, and is never tried on it again.
fn best_heir(
  brief: Brief,
  prices: [Int],
  cells: [Source],
  patch: Patch,
  edit ruled_out: List<List<u16>>,
) -> u16? {
  claim if result is some(heir) {
    every cell in patch.cells { brief.may_use_spec(heir, cell) }
  }

  var shared_edges = Map<u16, Int>()
  for edge in patch.border { shared_edges.increment(cells[edge.outside] else continue) }
  for cell in patch.cells {
    for number in ruled_out[cell] { shared_edges.swap_remove(number) }
  }

  bids = shared_edges.map((number, edges) => {
    cost = patch.cells.size * prices[number] - brief.settings.seam_weight * edges
    (cost, brief.tie_break(number), number)
  })

  for (_, _, heir) in bids.sorted() {
    obstacle = patch.cells.first_where(cell => not brief.may_use(heir, cell)) else return heir
    ruled_out[obstacle].push(heir)
  }

  none
}

// A settled cell's patch stays for good, since it can only grow. A seen one's is small, and is due
// again when something beside it changes.
type Progress = due | seen | settled

type Agenda { progress: List<Progress>, waiting: List<Size> }

fn Agenda.new(size: Size) -> Agenda {
  Agenda { progress: List.filled(size, :due), waiting: List.filled_by(size, at => size - 1 - at) }
}

fn Agenda.next(edit self) -> Size? {
  loop {
    cell = try @waiting.pop()
    if @progress[cell] is :due { return cell }
  }
}

fn Agenda.is_settled(self, cell: Size) -> Bool { @progress[cell] is :settled }

fn Agenda.mark(edit self, cells: [Size], progress: Progress) {
  for cell in cells { @progress[cell] = progress }
}

fn Agenda.revisit(edit self, cell: Size) {
  if @progress[cell] is :seen {
    @progress[cell] = :due
    @waiting.push(cell)
  }
}

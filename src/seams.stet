// Trades fresher or clearer imagery for fewer seams, where the weights say that it's worth it.
import ./brief { Brief, Source }
import ./patch { Finder }

// Plans usually settle in a few rounds. This bounds the time that an odd one takes.
const max_rounds = 8

// How many scenes a takeover may take cells from. Taking from several heals the seams between them.
type Rivals = one | several

// Lets each scene in turn take over those parts of other scenes' patches where it lowers the plan's
// cost. That's a local search, which may miss the cheapest plan of all.
pub fn reduce(brief: Brief, is_free: [Bool], edit cells: List<Source>) {
  require is_free.size == cells.size
  proved require brief.are_inside(is_free)
  claim brief.allows(is_free, old cells, cells)

  (ranking, prices) = (brief.ranking(), brief.prices())
  var finder = Finder(brief.grid), offers = List<Source>.filled(cells.size, none)
  for round in 1..=max_rounds {
    invariant brief.allows(is_free, old cells, cells) and are_fair(brief, is_free, offers)

    before = copy cells
    for rivals in Rivals.all {
      // A wide takeover may swallow good patches along with bad ones, so narrow ones go first.
      if rivals is :several and cells != before and round < max_rounds { break }
      for number in ranking {
        make_offers(brief, number, is_free, edit offers)
        take_patches(brief, number, rivals, prices, is_free, edit finder, edit offers, edit cells)
      }
    }

    if cells == before { return }
  }
}

// An offer marks a cell that a scene could take, and that it hasn't weighed yet.
spec fn are_fair(brief: Brief, is_free: [Bool], offers: [Source]) -> Bool {
  offers.size == is_free.size and every cell in 0..offers.size {
    if offers[cell] is some(number) { is_free[cell] and brief.may_use_spec(number, cell) }
  }
}

fn make_offers(brief: Brief, number: u16, is_free: [Bool], edit offers: List<Source>) {
  proved require are_fair(brief, is_free, offers)
    and brief.are_inside(is_free)
    and number < brief.scenes.size
    and brief.is_candidate(brief.scenes[number])
  claim are_fair(brief, is_free, offers)

  for cell in brief.scenes[number].clear.cells {
    if is_free[cell] { offers[cell] = number }
  }
}

fn take_patches(
  brief: Brief,
  number: u16,
  rivals: Rivals,
  prices: [Int],
  is_free: [Bool],
  edit finder: Finder,
  edit offers: List<Source>,
  edit cells: List<Source>,
) {
  proved require are_fair(brief, is_free, offers) and is_free.size == cells.size
  claim are_fair(brief, is_free, offers) and brief.allows(is_free, old cells, cells)

  for start in brief.scenes[number].clear.cells {
    invariant are_fair(brief, is_free, offers) and brief.allows(is_free, old cells, cells)

    rival = cells[start] else continue
    if offers[start] != number or rival == number { continue }
    patch = finder.patch_at(start, cell => {
      offers[cell] == number and match rivals {
        :one => cells[cell] == rival
        :several => cells[cell] is some(owner) and owner != number
      }
    })

    if patch.cost_of_change(brief, prices, cells, to: number) < 0 {
      patch.paint(number, edit cells)
    }

    for cell in patch.cells { offers[cell] = none }
  }
}

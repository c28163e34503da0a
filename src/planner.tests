import ./brief { Settings }
import ./drawing { brief_for, cells_of, days_ago, drawn, picture_of, region_of, scoped, today }
import ./samples { Few, Order, Sample, size }
import ./scene { Exclusivity, Scene }
import ./scope { Scope }

fn drafted(brief: Brief, pinned: Str = "") -> Text {
  blank = List<Source>.filled(brief.grid.size(), none)
  pin_cells = if pinned.is_empty() { copy blank } else { cells_of(pinned) }
  picture_of(brief, arrange(brief, blank, List.filled(blank.size, true), pin_cells))
}

test "a cell takes the newest scene that's clear there, or is a gap" {
  scenes = [drawn("a", 90, "###~ ###."), drawn("b", 1, ".#~~ .##.")]
  expect drafted(brief_for(4, 2, scenes, Settings { min_patch: 1 })) == "aba. abb."
  expect drafted(brief_for(4, 2, [])) == ".... ...."
}

test "the weights decide between an older scene and a cloudier one" {
  scenes = [drawn("a", 30, "####"), drawn("b", 10, "##~~")]
  expect drafted(brief_for(4, 1, scenes)) == "aaaa"
  expect drafted(brief_for(4, 1, scenes, Settings { age_weight: 10, min_patch: 1 })) == "bbaa"
}

test "a tie goes to the newer scene, and then to the one that was registered first" {
  scenes = [drawn("a", 2, "##"), drawn("b", 1, "#."), drawn("c", 1, "#.")]
  expect drafted(brief_for(2, 1, scenes, Settings { age_weight: 0, seam_weight: 0, min_patch: 1 }))
    == "ba"
}

test "when a patch is smoothed away at equal cost, it goes to the newer scene" {
  // n is 28 days newer than o, and 28% cloudy.
  var scenes = [drawn("o", 304, "#####......"), drawn("n", 276, "....#####~~")]
  if each(false, true) { scenes.reverse() }
  expect drafted(brief_for(11, 1, scenes[..] + [drawn("s", 181, "....#......")])) == "oooonnnnn.."
}

test "when a patch is smoothed away at equal cost and date, it goes to the first registered" {
  (a, b) = (drawn("a", 304, "#####...."), drawn("b", 304, "....#####"))
  speck = drawn("s", 181, "....#....")
  expect drafted(brief_for(9, 1, [a, b, speck])) == "aaaaabbbb"
  expect drafted(brief_for(9, 1, [b, a, speck])) == "aaaabbbbb"
}

test "an exclusive scene is only for its customer, until the moment that its period ends" {
  until = today.start_of_day() + 12h
  scene = Scene { ..drawn("b", 1, "#"), exclusive: Exclusivity { customer: "bo", until } }
  brief = brief_for(1, 1, [drawn("a", 90, "#"), scene])
  expect drafted(Brief { ..brief, customer: "bo" }) == "b"
  expect drafted(Brief { ..brief, now: until - 1ms }) == "a"
  expect drafted(Brief { ..brief, now: until }) == "b"
}

test "a pin beats a cheaper scene, but not a cloud or another customer's period" {
  exclusive = Exclusivity { customer: "bo", until: today.start_of_day() + 1h }
  reserved = Scene { ..drawn("c", 1, "###"), exclusive }
  brief = brief_for(3, 1, [drawn("a", 1, "###"), drawn("b", 900, "#~."), reserved])
  expect drafted(brief, "b..") == "baa"
  expect drafted(brief, ".b.") fails BadPin { fault: :unusable, x: 1, y: 0 }
  expect drafted(brief, "..b") fails BadPin { fault: :unusable, x: 2, y: 0 }
  expect drafted(brief, "c..") fails BadPin { fault: :unusable, x: 0, y: 0 }
}

test "a pin on a cell that isn't being planned has to agree with what's there" {
  brief = brief_for(2, 1, [drawn("a", 1, "##"), drawn("b", 9, "##")])
  expect arrange(brief, cells_of("b."), [false, true], cells_of("bb")) == cells_of("bb")
  expect arrange(brief, cells_of("b."), [false, true], cells_of("a.")) fails BadPin {
    fault: :outside_repair,
    x: 0,
    y: 0,
  }
}

test "a pinned patch is kept however small it is, and an unpinned one is smoothed away" {
  scenes = [drawn("a", 900, "##### #####"), drawn("b", 1, ".#.#. .....")]
  expect drafted(brief_for(5, 2, scenes), "...b. .....") == "aaaba aaaaa"
}

test "a plan is the same whether or not there are scenes in another customer's period" (
  sample: Sample,
) {
  brief = sample.brief()
  others = brief.scenes.filter(
    scene => scene.exclusive?.customer != "bo" or scene.exclusive?.until == brief.now
  )
  expect drafted(brief) == drafted(Brief { ..brief, scenes: others })
}

test "a clear scene replaces a speckle of two cloudy ones" {
  scenes = [drawn("a", 1, "#~#~ ~#~#"), drawn("b", 1, "~#~# #~#~"), drawn("c", 52, "#### ####")]
  expect drafted(brief_for(4, 2, scenes)) == "cccc cccc"
}

test "a scope keeps a plan to its region, its dates and the scenes that it doesn't bar" {
  scenes = [drawn("a", 9, "####"), drawn("b", 5, ".###"), drawn("c", 1, "..##")]
  brief = brief_for(4, 1, scenes, Settings { seam_weight: 0, min_patch: 1 })
  expect drafted(scoped(brief, Scope { region: region_of("#.#.") })) == "a.c."
  expect drafted(scoped(brief, Scope { from: days_ago(5), to: days_ago(5) })) == ".bbb"
  expect drafted(scoped(brief, Scope { from: days_ago(4) })) == "..cc"
  expect drafted(scoped(brief, Scope { to: days_ago(6) })) == "aaaa"
  expect drafted(scoped(brief, Scope { barred: ["b"] })) == "aacc"
}

test "a scene that's pinned outside the dates takes no other cells, even to heal seams" {
  scenes = [drawn("a", 9, "#~#."), drawn("b", 1, "####")]
  brief =
    scoped(brief_for(4, 1, scenes, Settings { seam_weight: 10_000 }), Scope { to: days_ago(9) })
  expect drafted(brief, ".b..") == "aba."
}

test "a pin is refused for the scope only if it's otherwise good" {
  scenes = [drawn("a", 1, "###~"), drawn("b", 1, "####")]
  brief = scoped(brief_for(4, 1, scenes), Scope { region: region_of("#.##"), barred: ["b"] })
  expect drafted(brief, "aa..") fails BadPin { fault: :outside_scope, x: 1, y: 0 }
  expect drafted(brief, "..b.") fails BadPin { fault: :outside_scope, x: 2, y: 0 }
  expect drafted(brief, "aaaa") fails BadPin { fault: :unusable, x: 3, y: 0 }
}

test "cloud percent is the whole scene's, even if the region is clear" {
  brief = brief_for(4, 1, [drawn("a", 30, "####"), drawn("b", 10, "##~~")])
  expect drafted(scoped(brief, Scope { region: region_of("##..") })) == "aa.."
}

test "a scope gives the plan that there would be with no imagery beyond it" (
  seeds: (u64, u64),
  min_patch: Few,
) {
  // Cropping a scene changes its cloud percent, so clouds aren't weighed.
  (sample, order) = (Sample { ..Sample.speckled(seeds.0), is_cloud_weighed: false }, Order(seeds.1))
  var cropped = copy sample
  for number, edit scene in cropped.scenes {
    for cell in 0..size {
      if not order.may_use(sample, number, cell) { scene.sky[cell] = :uncovered }
    }
  }

  settings = Settings { ..sample.brief().settings, min_patch: min_patch + 1 }
  expect drafted(scoped(Brief { ..sample.brief(), settings }, order.scope()))
    == drafted(Brief { ..cropped.brief(), settings })
}

test "the order of registration plays no part in a draft or a repair, unless dates are equal" (
  seeds: (u64, u64),
  is_scoped: Bool,
  min_patch: Few,
  is_repair: Bool,
) {
  // With no weight on age or clouds, every scene costs the same, so ties are common.
  var sample = Sample { ..Sample.speckled(seeds.0), age_weight: 0, is_cloud_weighed: false }
  for number, edit scene in sample.scenes { scene.days_old = scene.days_old % 3 * 4 + number }
  var brief = scoped(sample.brief(), if is_scoped { Order(seeds.1).scope() } else { Scope {} })
  brief.settings.min_patch = min_patch + 1

  // A repair plans just some cells, and begins with what the others have.
  blank = List<Source>.filled(size, none)
  to_plan = List.filled_by(size, cell => not is_repair or cell % 5 > 0)
  start = if is_repair { sample.first_fit() } else { copy blank }
  mirror = Brief { ..brief, scenes: brief.scenes.reversed() }
  mirrored_start = start.map(source => source.map(number => 3 - number))
  expect picture_of(brief, arrange(brief, start, to_plan, blank))
    == picture_of(mirror, arrange(mirror, mirrored_start, to_plan, blank))
}

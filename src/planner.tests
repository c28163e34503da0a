import ./brief { Settings }
import ./drawing { brief_for, cells_of, drawn, picture_of, today }
import ./samples { Sample }
import ./scene { Exclusivity, Scene }

fn drafted(brief: Brief, pinned: Str = "") -> Text {
  size = brief.grid.size()
  pin_cells = if pinned.is_empty() { List<Source>.filled(size, none) } else { cells_of(pinned) }
  picture_of(brief, arrange(brief, List.filled(size, none), List.filled(size, true), pin_cells))
}

test "a cell takes the newest scene that's clear there, or is a gap" {
  scenes = [drawn("a", 90, "###~ ###."), drawn("b", 1, ".#~~ .##.")]
  expect drafted(brief_for(4, 2, scenes, Settings { min_patch: 1 })) == "aba. abb."
  expect drafted(brief_for(4, 2, [])) == ".... ...."
}

test "the weights decide between an older scene and a cloudier one" {
  scenes = [drawn("a", 30, "####"), drawn("b", 10, "##~~")]
  expect drafted(brief_for(4, 1, scenes)) == "aaaa"
  expect drafted(brief_for(4, 1, scenes, Settings { age_weight: 10, min_patch: 1 })) == "bbaa"
}

test "a tie goes to the newer scene, and then to the one that was registered first" {
  scenes = [drawn("a", 2, "##"), drawn("b", 1, "#."), drawn("c", 1, "#.")]
  expect drafted(brief_for(2, 1, scenes, Settings { age_weight: 0, seam_weight: 0, min_patch: 1 }))
    == "ba"
}

test "an exclusive scene is only for its customer, until the moment that its period ends" {
  until = today.start_of_day() + 12h
  scene = Scene { ..drawn("b", 1, "#"), exclusive: Exclusivity { customer: "bo", until } }
  brief = brief_for(1, 1, [drawn("a", 90, "#"), scene])
  expect drafted(Brief { ..brief, customer: "bo" }) == "b"
  expect drafted(Brief { ..brief, now: until - 1ms }) == "a"
  expect drafted(Brief { ..brief, now: until }) == "b"
}

test "a pin beats a cheaper scene, but not a cloud or another customer's period" {
  exclusive = Exclusivity { customer: "bo", until: today.start_of_day() + 1h }
  reserved = Scene { ..drawn("c", 1, "###"), exclusive }
  brief = brief_for(3, 1, [drawn("a", 1, "###"), drawn("b", 900, "#~."), reserved])
  expect drafted(brief, "b..") == "baa"
  expect drafted(brief, ".b.") fails BadPin { fault: :unusable, x: 1, y: 0 }
  expect drafted(brief, "..b") fails BadPin { fault: :unusable, x: 2, y: 0 }
  expect drafted(brief, "c..") fails BadPin { fault: :unusable, x: 0, y: 0 }
}

test "a pin outside the zone has to agree with what's there" {
  brief = brief_for(2, 1, [drawn("a", 1, "##"), drawn("b", 9, "##")])
  expect arrange(brief, cells_of("b."), [false, true], cells_of("bb")) == cells_of("bb")
  expect arrange(brief, cells_of("b."), [false, true], cells_of("a.")) fails BadPin {
    fault: :outside_repair,
    x: 0,
    y: 0,
  }
}

test "a pinned patch is kept however small it is, and an unpinned one is smoothed away" {
  scenes = [drawn("a", 900, "##### #####"), drawn("b", 1, ".#.#. .....")]
  expect drafted(brief_for(5, 2, scenes), "...b. .....") == "aaaba aaaaa"
}

test "a plan is the same whether or not there are scenes in another customer's period" (
  sample: Sample,
) {
  var brief = sample.brief()
  for number, edit scene in brief.scenes { scene.name = "{number}" }

  others = brief.scenes.filter(
    scene => scene.exclusive?.customer != "bo" or scene.exclusive?.until == brief.now
  )
  expect drafted(brief) == drafted(Brief { ..brief, scenes: others })
}

test "a clear scene replaces a speckle of two cloudy ones" {
  scenes = [drawn("a", 1, "#~#~ ~#~#"), drawn("b", 1, "~#~# #~#~"), drawn("c", 52, "#### ####")]
  expect drafted(brief_for(4, 2, scenes)) == "cccc cccc"
}

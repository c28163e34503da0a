import ./brief { Settings }
import ./drawing { brief_for, drawn, picture_of, today }
import ./scene { Exclusivity, Scene }

fn drafted(brief: Brief) -> Text {
  size = brief.grid.size()
  picture_of(brief, arrange(brief, List.filled(size, none), List.filled(size, true)))
}

test "a cell takes the newest scene that's clear there, or is a gap" {
  scenes = [drawn("a", 90, "###~ ###."), drawn("b", 1, ".#~~ .##.")]
  expect drafted(brief_for(4, 2, scenes)) == "aba. abb."
  expect drafted(brief_for(4, 2, [])) == ".... ...."
}

test "the weights decide between an older scene and a cloudier one" {
  scenes = [drawn("a", 30, "####"), drawn("b", 10, "##~~")]
  expect drafted(brief_for(4, 1, scenes)) == "aaaa"
  expect drafted(brief_for(4, 1, scenes, Settings { age_weight: 10 })) == "bbaa"
}

test "a tie goes to the newer scene, and then to the one that was registered first" {
  scenes = [drawn("a", 2, "##"), drawn("b", 1, "#."), drawn("c", 1, "#.")]
  expect drafted(brief_for(2, 1, scenes, Settings { age_weight: 0 })) == "ba"
}

test "an exclusive scene is only for its customer, until the moment that its period ends" {
  until = today.start_of_day() + 12h
  scene = Scene { ..drawn("b", 1, "#"), exclusive: Exclusivity { customer: "bo", until } }
  brief = brief_for(1, 1, [drawn("a", 90, "#"), scene])
  expect drafted(Brief { ..brief, customer: "bo" }) == "b"
  expect drafted(Brief { ..brief, now: until - 1ms }) == "a"
  expect drafted(Brief { ..brief, now: until }) == "b"
}

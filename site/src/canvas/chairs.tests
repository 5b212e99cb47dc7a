import test_tabs { BrowserTab, css, wait }
import ../reading { is_painted, open_for_reading }
import ../rules/salon { Blast }
import ../visits {
  Part, Part, click_on, gale_red, has_ink_on, purr_mint, roar_yellow, street, swap_seats, take_up,
  tell,
}

with test_tabs

// Every badge that could be taken for the one in this chair.
fn badge(tab: BrowserTab, chair: Int) -> Text {
  wait(1s)
  var matches = List<Text>()
  for (blast, paper) in [
    (Blast.purr, purr_mint),
    (Blast.roar, roar_yellow),
    (Blast.gale, gale_red),
  ] {
    // An R has all the lines of a P, so it takes their colors to tell them apart.
    if not has_ink_on(tab, :badge, chair, 10, paper) { continue }
    for is_spiky in [false, true] {
      if is_painted(tab, :badge(blast, is_spiky), Part.badge.on_plan(chair)) {
        matches.push("{if is_spiky { "spiky" } else { "round" }} {blast.label.first_bytes(1)}")
      }
    }
  }

  matches.join(" or ")
}

test "a badge is round under a lifted hood, in chair 1, or under a dryer that's too quiet" {
  set_time_limit(120s)
  tab = open_for_reading()
  take_up(tab, "Vera")
  expect badge(tab, 35) == "spiky R" and badge(tab, 2) == "spiky P"
  click_on(tab, :hood, 35)
  expect badge(tab, 35) == "round R"
  tab.click("Start again")
  swap_seats(tab, "2. Dot", "1. Mrs Pring")
  tab.click("Wishes")  // The Salon leaf has a ring drawn round its customer.
  expect badge(tab, 1) == "round P" and badge(tab, 2) == "round G"
  tab.click("Hurry")
  tell(tab)
  expect tab.texts(css("#note")) == ["A miss: The bear has bought nine cones."]
  expect street(tab) == ["The bear has bought nine cones."]
}

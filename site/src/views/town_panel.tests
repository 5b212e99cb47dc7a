import json
import test_tabs { BrowserTab, css, wait }
import ../rules/customers { Customer }
import ../visits {
  accused, click_at, coat_teal, full_town, has_ink, open_salon, opening_blame, progress,
  wait_for_last_chair,
}

with test_tabs

// The first story has come true and settled in the road.
fn open_with_bear_in_road() -> BrowserTab {
  tab = open_salon()
  wait(31s)
  tab
}

fn click_bear(tab: BrowserTab) { click_at(tab, 690, 810) }

test "clicking the bear traces it through all forty tellers to the dull truth" {
  tab = open_with_bear_in_road()
  click_bear(tab)
  expect tab.texts(css("h2")) == ["The bear has bought nine boats."]
  expect tab.texts(css("#truth")) == ["The dull truth: The mayor has bought a coat."]
  expect tab.texts(css(".blame")) == opening_blame
  repeaters = tab.texts(css(".repeaters"))
  expect repeaters[0] == "Passed on by Vera, Granny Pearl, Miss Dash, Gert, Norma"
  expect repeaters.sum(names => names.split(',').list().size) == 32
}

test "the bubble runs back to the first chair, and a click on a teller holds it there" {
  set_time_limit(120s)
  tab = open_with_bear_in_road()
  click_bear(tab)
  wait(1s)
  expect accused(tab) == "Yuki misheard “goats” as “boats”"
  expect not has_ink(tab, 210, 430, 14, coat_teal)
  wait(20s)
  expect accused(tab) == "Mrs Pring told the dull truth"
  expect has_ink(tab, 210, 430, 14, coat_teal)
  tab.click(css("button.entry", showing: "Bunty"))
  wait(5s)
  expect accused(tab) == "Bunty misheard “mayor” as “bear”"
}

test "a trace blames the same people after they've changed seats" {
  tab = open_with_bear_in_road()
  tab.click("Salon")
  tab.click("Worst exaggerator to the end")
  tab.click("Town")
  tab.click("The bear has bought nine boats.")
  expect tab.texts(css(".blame")) == opening_blame
}

test "the gossip waits for a trace, and goes on however that's closed" {
  set_time_limit(120s)
  way = each("Close", "Back to the gossip", "Salon", "escape", "the sky")
  tab = open_with_bear_in_road()
  click_bear(tab)
  wait(6s)
  match way {
    "escape" => tab.press("escape")
    "the sky" => click_at(tab, 430, 380)
    else => tab.click(way)
  }

  expect tab.is_visible("Pause")
  tab.click("Gossip")
  expect progress(tab) == "Chair 1, trip 2"
  wait(4s)
  expect progress(tab) != "Chair 1, trip 2"
}

test "a happening can be clicked while it's still sailing past" {
  tab = open_salon()
  wait(27s)
  click_at(tab, 900, 620)
  expect tab.texts(css("h2")) == ["The bear has bought nine boats."]
}

test "something in the street can be pointed out again" {
  tab = open_with_bear_in_road()
  wait(12s)
  click_bear(tab)
  tab.click("Get them talking")
  expect tab.texts(css(".blame")) == ["Mrs Pring saw it through the window"] + opening_blame
}

test "after two trips, the programme names all eighty tellers, in the seats that they had then" {
  set_time_limit(120s)
  tab = open_salon()
  tab.click("Hurry")
  wait_for_last_chair(tab)
  tab.click("Salon")
  tab.type("Customer", "1. Mrs Pring")
  tab.click("Swap seats")
  tab.click("Town")
  tab.click("The bear has bought nine boats.")
  tab.click("Get them talking")
  expect tab.texts(css(".blame")) == ["Vera saw it through the window"] + opening_blame
  wait_for_last_chair(tab)
  tab.click("Town")
  tab.click(css(".happenings li:first-child .entry"))

  var swapped = Customer.all
  swapped.swap(0, 39)
  named = tab.texts(css(".repeaters, .blame b")).join(", ").replace("Passed on by ", "")
  expect named == (Customer.all[..] + swapped).reversed().map(teller => teller.title).join(", ")
}

test "a trace outlasts another tab's arrivals, until one of them takes its happening's plot" {
  set_time_limit(120s)
  tab = open_salon()
  var town = full_town()
  tab.store(:local, "town", json.encode(town))
  tab.click("Town")
  tab.click("The ghost has bought two bears.")
  for heading in ["The ghost has bought two bears.", "Out in the street"] {
    town.welcome(copy town.happenings[7].story)
    tab.store(:local, "town", json.encode(town))
    expect tab.texts(css("h2")) == [heading]
  }
}

test "a trace closes when its happening is pushed out by its own twin" {
  tab = open_salon()
  var town = full_town()
  tab.store(:local, "town", json.encode(town))
  tab.click("Town")
  tab.click("The bear has bought two mayors.")
  town.welcome(copy town.happenings[0].story)
  tab.store(:local, "town", json.encode(town))
  expect tab.texts(css("h2")) == ["Out in the street"]
}

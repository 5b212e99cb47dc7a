// Places here are on the phone's floor plan, unless a test says otherwise.
import test_tabs { css, wait }
import ./visits {
  bear_brown, coat_teal, gale_red, has_ink, open_on_phone, opening_blame, surtitle_red, tag_blue,
  tap_at,
}

with test_tabs

test "on a phone, the coat leaves the bubble when Dot mishears, and she's tagged" {
  set_time_limit(120s)
  tab = open_on_phone()
  wait(2s)
  expect has_ink(tab, 210, 830, 14, coat_teal)
  expect not has_ink(tab, 770, 77, 14, surtitle_red) and not has_ink(tab, 147, 1076, 4, tag_blue)
  wait(2500ms)
  expect not has_ink(tab, 300, 830, 14, coat_teal)
  expect has_ink(tab, 770, 77, 14, surtitle_red) and has_ink(tab, 147, 1076, 4, tag_blue)
}

test "on a phone, the bear turns up in the street, and a tap traces it" {
  set_time_limit(120s)
  tab = open_on_phone()
  wait(1s)
  expect not has_ink(tab, 306, 840, 12, bear_brown)
  wait(30s)
  expect has_ink(tab, 306, 840, 12, bear_brown)
  tap_at(tab, 306, 840)
  expect tab.texts(css("h2")) == ["The bear has bought nine boats."]
  expect tab.texts(css(".blame")) == opening_blame
  expect tab.bounding_box(css("#truth")).y < 760
  tap_at(tab, 690, 810)
  expect tab.texts(css("h2")) == ["Out in the street"]
}

test "on a phone, a happening can be tapped while it's still sailing past" {
  set_time_limit(120s)
  tab = open_on_phone()
  wait(27s)
  tap_at(tab, 580, 620)
  expect tab.texts(css("h2")) == ["The bear has bought nine boats."]
}

test "on a phone, a dial and a hood belong to their own chair in a row that runs backward" {
  set_time_limit(120s)
  tab = open_on_phone()
  wait(1s)
  expect not has_ink(tab, 655, 1164, 10, gale_red)
  tap_at(tab, 658, 1310)
  wait(1s)
  expect has_ink(tab, 655, 1164, 10, gale_red) and not has_ink(tab, 304, 1164, 10, gale_red)
  tap_at(tab, 655, 1166)
  tap_at(tab, 655, 1230)
  expect tab.value("Customer") == "vicar" and tab.attribute("Gale", "aria-pressed") == "true"
  expect tab.texts(css("#odds")) == ["Hears perfectly while the hood is up."]
}

// At these sizes, a unit of either floor plan covers the same 0.4 pixels.
test "the whole salon is redrawn when a phone is turned, even if its scale stays the same" {
  set_time_limit(120s)
  tab = open_on_phone()
  tab.click("Pause")
  tab.resize(400, 656)
  wait(1s)
  expect has_ink(tab, 210, 830, 14, coat_teal)
  tab.resize(656, 400)
  wait(1s)
  expect has_ink(tab, 210, 430, 14, coat_teal)  // This is on the wide plan.
  tab.resize(400, 656)
  wait(1s)
  expect has_ink(tab, 210, 830, 14, coat_teal)
}

// Places here are on the phone's floor plan, unless a test says otherwise.
import test_tabs { css, wait }
import ./saves { saved_dryer }
import ./visits {
  Part, Part, bear_brown, coat_teal, gale_red, has_ink, is_inside, on_screen, open_on_phone,
  opening_blame, phone_screen, surtitle_red, tag_blue, tap_at, tap_on, zoom,
}

with test_tabs

test "on a phone, the coat leaves the bubble when Dot mishears, and she's tagged" {
  set_time_limit(120s)
  tab = open_on_phone()
  wait(2s)
  expect has_ink(tab, 210, 830, 14, coat_teal)
  expect not has_ink(tab, 770, 77, 14, surtitle_red) and not has_ink(tab, 147, 1076, 4, tag_blue)
  wait(2500ms)
  expect not has_ink(tab, 300, 830, 14, coat_teal)
  expect has_ink(tab, 770, 77, 14, surtitle_red) and has_ink(tab, 147, 1076, 4, tag_blue)
}

test "on a phone, the bear turns up in the street, and a tap traces it" {
  set_time_limit(120s)
  tab = open_on_phone()
  wait(1s)
  expect not has_ink(tab, 306, 840, 12, bear_brown)
  wait(30s)
  expect has_ink(tab, 306, 840, 12, bear_brown) and not tab.is_visible(css(".welcome"))
  tap_at(tab, 306, 840)
  expect tab.texts(css("h2")) == ["The bear has bought nine boats."]
  expect tab.texts(css(".blame")) == opening_blame
  expect tab.bounding_box(css("#truth")).y < 760
  tap_at(tab, 690, 810)
  expect tab.texts(css("h2")) == ["Out in the street"]
}

test "on a phone, a happening can be tapped while it's still sailing past" {
  set_time_limit(120s)
  tab = open_on_phone()
  wait(27s)
  tap_at(tab, 580, 620)
  expect tab.texts(css("h2")) == ["The bear has bought nine boats."]
}

// The places in chair 11 are written out, since the floor plan's own answer is what's being tested.
test "on a phone, a dial and a hood belong to their own chair in a row that runs backward" {
  set_time_limit(120s)
  tab = open_on_phone()
  wait(1s)
  expect not has_ink(tab, 655, 1164, 10, gale_red)
  tap_at(tab, 658, 1310)
  wait(1s)
  expect has_ink(tab, 655, 1164, 10, gale_red) and not has_ink(tab, 304, 1164, 10, gale_red)
  tap_at(tab, 655, 1166)
  tap_at(tab, 655, 1230)
  expect tab.value("Customer") == "vicar" and tab.attribute("Gale", "aria-pressed") == "true"
  expect tab.texts(css("#odds")) == ["Hears perfectly while the hood is up."]
}

// At these sizes, a unit of either floor plan covers the same 0.4 pixels.
test "the whole salon is redrawn when a phone is turned, even if its scale stays the same" {
  set_time_limit(120s)
  tab = open_on_phone()
  tab.click("Pause")
  tab.resize(400, 900)
  wait(1s)
  expect has_ink(tab, 210, 830, 14, coat_teal) and zoom(tab) == 0.4
  tab.resize(656, 400)
  wait(1s)
  expect has_ink(tab, 210, 430, 14, coat_teal) and zoom(tab) == 0.4  // This is on the wide plan.
  tab.resize(400, 900)
  wait(1s)
  expect has_ink(tab, 210, 830, 14, coat_teal)
}

test "on a phone, a newcomer's first screen has the title, what to do, the buttons and every chair" {
  set_time_limit(120s)
  tab = open_on_phone()
  expect tab.name_of(css(".welcome canvas")) == "Heard Under the Dryers"
  expect tab.has_text(css(".welcome"), "Tap a hood, a dial or a face to meddle.")
  salon = tab.bounding_box(css("#salon"))
  expect is_inside(salon, phone_screen)
  expect is_inside(tab.bounding_box(css(".welcome")), on_screen(tab, FloorPlan.stacked.window()))
  for name in ["Pause", "Hurry", "Sound"] {
    button = tab.bounding_box(name)
    expect is_inside(button, phone_screen) and not button.overlaps(salon)
  }

  // Norma's chair is the nearest to the buttons.
  for part in [Part.hood, :dial, :face] { tap_on(tab, part, 36) }
  dryer = saved_dryer(tab, 36)
  expect dryer.is_lifted and dryer.blast == :gale and tab.value("Customer") == "norma"
}

test "on a phone that's too short for the salon, the buttons are still on the first screen" {
  tab = open_on_phone(height: 660)
  expect tab.bounding_boxes(css(".transport button")).all(button => button.y + button.height < 660)
}

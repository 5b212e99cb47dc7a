import json
import test_tabs { css, wait }
import ../saves { ghosts, town_with_ghosts }
import ../visits {
  bear_brown, click_at, coat_teal, full_town, ghost_yellow, has_ink, open_on_phone, open_salon,
  tap_at,
}

with test_tabs

test "everything in a full town is drawn where it can be traced, on either floor plan" {
  set_time_limit(180s)
  is_phone = each(false, true)
  tab = if is_phone { open_on_phone() } else { open_salon() }
  (left, top) = (if is_phone { 30.0 } else { 350.0 }, 124.0)
  town = full_town()

  // By chair 35 the bubble is well clear of the window.
  tab.click("Salon")
  tab.click("All hoods up")
  wait(12s)
  tab.click("Pause")
  tab.store(:local, "town", json.encode(town))
  wait(1s)
  for happening in town.happenings {
    area = plots.home(happening.plot, happening.sentence()).area()
    doer = area.middle().plus(left - area.width() * 0.3, top)
    expect has_ink(tab, doer.x, doer.y, 14, bear_brown) == (happening.sentence().who == :bear)
  }

  for happening in town.happenings {
    spot = plots.home(happening.plot, happening.sentence())

    // The last one's close-up may be in the way.
    if plots.close_up(spot.plot, spot.sentence).area().has(spot.middle) { tab.click("Close") }
    middle = spot.middle.plus(left, top)
    if is_phone { tap_at(tab, middle.x, middle.y) } else { click_at(tab, middle.x, middle.y) }
    expect tab.texts(css("h2")) == [happening.sentence().text()]
  }
}

test "a click on something in plain view beside a parade traces that, and not the parade" {
  set_time_limit(120s)
  tab = open_salon()
  tab.click("Salon")
  tab.click("All hoods up")
  tab.store(:local, "town", json.encode(full_town()))
  wait(16s)
  tab.click("Pause")
  expect has_ink(tab, 960, 720, 14, coat_teal) and has_ink(tab, 842, 830, 14, bear_brown)
  click_at(tab, 842, 830)
  expect tab.texts(css("h2")) == ["The bear has bought two hares."]
}

test "forty ghosts are shown large while they're traced, and then go back to their plot" {
  set_time_limit(120s)
  tab = open_salon()
  tab.resize(1440, 900)
  tab.store(:local, "town", town_with_ghosts())
  wait(1s)

  // The leading ghost, on its plot and in the close-up.
  expect has_ink(tab, 938, 371, 3, ghost_yellow) and not has_ink(tab, 950, 450, 10, ghost_yellow)
  click_at(tab, 938, 371)
  wait(1s)
  expect tab.texts(css("h2")) == [ghosts] and has_ink(tab, 950, 450, 10, ghost_yellow)
  tab.click("Close")
  wait(1s)
  expect has_ink(tab, 938, 371, 3, ghost_yellow) and not has_ink(tab, 950, 450, 10, ghost_yellow)
}

test "a click on a close-up keeps its trace, and one on what shows through it traces that" {
  set_time_limit(120s)
  tab = open_salon()
  tab.store(:local, "town", json.encode(full_town()))
  click_at(tab, 690, 810)
  click_at(tab, 590, 480)
  expect tab.texts(css("h2")) == ["The bear has bought two mayors."]
  click_at(tab, 855, 365)
  expect tab.texts(css("h2")) == ["The ghost has bought two flying knights."]
}

import test_tabs { BrowserTab, TestColor, css, wait }
import ../art/captions
import ../reading { is_painted, open_for_reading }
import ../saves { ghosts, town_with_ghosts }
import ../visits { Part, Part, click_on, point_at, zoom }

with test_tabs

// The label is above the mouse, and is kept off the salon's left wall.
fn is_labelled(tab: BrowserTab, point: Point, text: Text) -> Bool {
  point_at(tab, point.x, point.y)
  wait(1s)
  x = max(point.x, captions.hover_label_width(text) / 2 + 6)
  is_painted(tab, :hover_label(text), Point { x, y: point.y - 60 })
}

test "the label beside the mouse says what a click on a chair would do, or who is there" {
  set_time_limit(120s)
  (hood, dial) = (Part.hood.on_plan(2), Part.dial.on_plan(2))
  tab = open_for_reading()
  tab.click("Pause")
  expect is_labelled(tab, hood, "Lift the hood") and not is_labelled(tab, hood, "Lower the hood")
  expect is_labelled(tab, dial, "Turn it up") and not is_labelled(tab, dial, "Turn it down")
  expect is_labelled(tab, Part.face.on_plan(2), "Dot. Mishears things.")
  click_on(tab, :hood, 2)
  click_on(tab, :dial, 2)
  expect is_labelled(tab, hood, "Lower the hood") and is_labelled(tab, dial, "Turn it down")
}

// A column of pixels, through where a label would be if the mouse were at this point.
fn column_above(tab: BrowserTab, point: Point) -> List<TestColor> {
  wait(1s)
  scale = zoom(tab)
  List.filled_by(20, i => {
    tab.color_at(css("#salon"), point.x * scale, (point.y - 5 * F64(i)) * scale)
  })
}

test "a happening's label is its sentence, and the empty sky has none" {
  set_time_limit(120s)
  tab = open_for_reading()
  tab.click("Pause")
  tab.store(:local, "town", town_with_ghosts())
  sky = Point { x: 500, y: 330 }
  bare = column_above(tab, sky)
  point_at(tab, sky.x, sky.y)
  expect column_above(tab, sky) == bare
  expect is_labelled(tab, Point { x: 938, y: 371 }, ghosts)
  expect column_above(tab, sky) != bare
}

// What can be seen of a trace, on screens that have no room for the programme beside the salon.
import json
import test_tabs { BoundingBox, BrowserTab, becomes_true, css, wait }
import ./art/floor_plan { FloorPlan }
import ./art/sketch { Area, Point }
import ./rules/salon { Salon }
import ./saves { ghosts, town_with_ghosts }
import ./visits {
  accused, bear_brown, coat_teal, has_ink, is_inside, on_screen, open_on_phone, opening_blame,
  phone_screen, progress, surtitle_red, tap_at,
}
import ./art/captions

with test_tabs

fn around(point: Point, across: F64, down: F64) -> Area {
  Area { left: -across, top: -down, right: across, bottom: down }.moved(point.x, point.y)
}

// Which parts of a step are off the screen or covered.
fn out_of_sight(tab: BrowserTab, chair: Int, whole: BoundingBox = phone_screen) -> List<Text> {
  plan: FloorPlan = if whole.width <= 640 { :stacked } else { :horseshoe }
  parts: List<(Text, Area)> = [
    ("the culprit", around(plan.seat(chair - 1).plus(0, -55), 48, 100)),
    ("the bubble", around(captions.bubble_spot(plan, chair - 1), 135, 95)),
    ("the surtitle", around(Point { x: plan.width / 2, y: 64 }, 436, 42)),
    ("the street", plan.window()),
  ]

  covers = tab.bounding_boxes(css(".programme, .transport button"))
  parts.filter_map(((name, area)) => {
    box = on_screen(tab, area)
    if is_inside(box, whole) and not covers.any(cover => cover.overlaps(box)) {
      none
    } else {
      some(name)
    }
  })
}

test "on a phone, each of the bear's culprits is seen in turn, however the trace is begun" {
  set_time_limit(180s)
  is_from_list = each(false, true)
  tab = open_on_phone()
  wait(31s)
  if is_from_list {
    tab.click("Town")
    tab.click("The bear has bought nine boats.")
  } else {
    tap_at(tab, 306, 840)
  }

  wait(500ms)
  expect has_ink(tab, 260, 520, 30, bear_brown)
  for step, chair in [35, 24, 22, 20, 12, 3, 2, 1] {
    expect becomes_true(3s, () => accused(tab) == opening_blame[step])
    expect out_of_sight(tab, chair) == []
    entry = tab.bounding_box(css(".entry[aria-pressed=true]"))
    expect is_inside(entry, tab.bounding_box(css(".panel")))
    expect not entry.overlaps(tab.bounding_box("Close"))
  }

  expect has_ink(tab, 210, 830, 14, coat_teal)
  tab.click(css("button.entry", showing: "Dot"))
  wait(1s)
  expect out_of_sight(tab, 2) == [] and has_ink(tab, 770, 77, 14, surtitle_red)
  expect tab.texts(css("[aria-pressed=true] .said")) == ["The mayor has bought a goat."]

  tab.click("Close")
  expect out_of_sight(tab, 40) == [] and progress(tab) == "Chair 1, trip 2"
  wait(4s)
  expect progress(tab) != "Chair 1, trip 2"
}

test "on any screen, every step of a long trace is in sight, and so are its buttons" {
  set_time_limit(180s)
  (width, height) = each(
    (390, 800),
    (320, 568),
    (360, 900),
    (640, 360),
    (844, 390),
    (700, 700),
    (820, 1180),
    (1024, 600),
  )
  whole = BoundingBox { x: 0, y: 0, width: F64(width), height: F64(height) }
  tab = open_on_phone(width: width, height: height)
  var salon = Salon()
  salon.swap(29, 39)
  tab.store(:local, "salon", json.encode(salon))
  tab.store(:local, "town", town_with_ghosts())
  tab.click("Town")
  tab.scroll_by(ghosts, 0, 2000)
  tab.click(ghosts)
  for step, chair in [40, 28, 26, 24, 22, 20, 18, 16, 14, 12, 10, 8, 6, 4, 2, 1] {
    if step > 0 { tab.click(css(".history li:nth-child({step + 1}) button")) }
    expect accused(tab).starts_with(salon.seating[chair - 1].title)
    expect out_of_sight(tab, chair, whole: whole) == []
    expect is_inside(tab.bounding_box(css(".programme")), whole)
    for button in ["Close", "Get them talking", "Pin it"] {
      expect is_inside(tab.bounding_box(button), tab.bounding_box(css(".panel")))
    }
  }
}

test "on a phone, a trace's list stays where a finger has scrolled it" {
  set_time_limit(120s)
  tab = open_on_phone()
  tab.store(:local, "town", town_with_ghosts())
  tap_at(tab, 618, 371)
  tab.finger_down(css(".panel"), 200, 190)
  tab.finger_move(css(".panel"), 200, 90)
  tab.finger_up()
  wait(500ms)
  list = tab.bounding_box(css(".history"))
  wait(8s)
  expect accused(tab).starts_with("Mrs Patel") and tab.bounding_box(css(".history")) == list
}

// Two taps in quick succession, on a touch screen.
import json
import test_tabs { BrowserTab, css, wait }
import ./art/floor_plan { FloorPlan }
import ./art/plots
import ./art/sketch { Point }
import ./rules/salon { Salon }
import ./rules/town { Happening }
import ./saves { ghosts, saved_dryer, town_with_ghosts }
import ./visits {
  Part, Part, full_town, middle_of, moves_left, open_on_phone, open_salon, place_of, place_of_part,
  progress, touch,
}

with test_tabs

fn open_full_town_on_phone(width: Int = 390, height: Int = 800) -> BrowserTab {
  tab = open_on_phone(width: width, height: height)
  tab.click("Pause")
  tab.store(:local, "town", json.encode(full_town()))
  tab
}

fn tap(tab: BrowserTab, place: Point, hold: Duration = 50ms) {
  touch(tab, place)
  wait(hold)
  tab.finger_up()
}

fn plot_place(tab: BrowserTab, happening: Happening) -> Point {
  window = FloorPlan.stacked.window()
  place_of(
    tab,
    plots.home(happening.plot, happening.sentence()).middle.plus(window.left, window.top),
  )
}

test "a double tap on any plot traces what one tap does, and a later tap traces another" {
  set_time_limit(240s)
  tab = open_full_town_on_phone()
  town = full_town()
  for happening in town.happenings {
    place = plot_place(tab, happening)
    tap(tab, place)
    wait(180ms)
    tap(tab, place)
    wait(1s)
    expect tab.texts(css("h2")) == [happening.sentence().text()]

    close_up = plots.close_up(happening.plot, happening.sentence()).area()
    other = town.happenings.first_where(it => {
      it != happening and not close_up.has(plots.home(it.plot, it.sentence()).middle)
    }) else panic("nothing else is in sight")

    tap(tab, plot_place(tab, other))
    expect tab.texts(css("h2")) == [other.sentence().text()]
    tab.tap("Close")
  }

  expect tab.stored(:local, "salon") is none
}

test "on a phone, a double tap in the street doesn't meddle with the chair that moves under it" {
  set_time_limit(120s)
  tab = open_on_phone()
  tab.store(:local, "town", json.encode(full_town()))
  for is_deliberate in [false, false, true] {
    if is_deliberate { wait(1s) }
    tab.finger_down(css("#salon"), 125, 320)
    tab.finger_up()
    expect tab.texts(css("h2")) == ["The bear has bought two mayors."]
    expect (tab.stored(:local, "salon") is not none) == is_deliberate
  }
}

test "a double tap on a button that gives way to the chairs presses it once, and meddles with nobody" {
  set_time_limit(240s)
  (width, height) = each((390, 800), (412, 915))
  button = each("Get them talking", "Close", "Try Vera’s wish")
  tab = open_full_town_on_phone(width: width, height: height)
  for gap in [120ms, 300ms, 450ms] {
    for hold in [50ms, 350ms] {
      if button == "Try Vera’s wish" {
        tab.click("Wishes")
        tab.hover(button)
      } else {
        tap(tab, plot_place(tab, full_town().happenings[0]))
      }

      wait(1s)
      place = middle_of(tab.bounding_box(button))
      tap(tab, place)
      wait(gap)
      touch(tab, place)
      wait(hold)
      expect tab.count(css("#salon.carrying")) == 0
      tab.finger_up()
      expect tab.stored(:local, "salon") is none and not tab.is_visible("Customer")
      if button == "Try Vera’s wish" {
        expect moves_left(tab) == "1 of 1 move left"
        tab.click("Leave")
      } else {
        expect progress(tab)
          == if button == "Close" { "Chair 1, trip 1" } else { "Chair 1, trip 2" }
      }
    }
  }
}

// All that a tap could change. A finger that rests on a face saves the salon, though it's the same.
fn outcome(tab: BrowserTab) -> (Text, Text, Text?) {
  (tab.screen(), tab.stored(:local, "salon") else json.encode(Salon()), tab.stored(:local, "town"))
}

// Starts afresh with one happening, and presses these buttons.
fn set_scene(tab: BrowserTab, buttons: [Text]) {
  tab.store(:local, "salon", none)
  tab.store(:local, "town", town_with_ghosts())
  tab.reload()
  tab.set_frame_rate(1)
  tab.press_in("Pause", "enter")
  for button in buttons { tab.press_in(button, "enter") }
}

const scenes: List<List<Text>> = [
  [],
  ["Salon"],
  ["Town"],
  ["Town", ghosts],
  ["Town", "Sweep the street"],
  ["Wishes", "Try Vera’s wish"],
  ["Wishes", "Try Vera’s wish", "Salon", "Lift the hood", "Gale", "Wishes"],  // This has a toast.
]

// Hurry, Sound, dials and hoods are left out, since they stay put and are meant to be tapped twice.
fn places_to_tap(tab: BrowserTab) -> List<Point> {
  toggles =
    ["Hurry", "Sound"].filter(name => tab.is_visible(name)).map(name => tab.bounding_box(name))
  buttons = tab.bounding_boxes(css("button")).filter(box => not toggles.has(box))
  faces = [3, 19, 35].map(chair => Part.face.on_plan(chair, plan: :stacked))
  street = [Point { x: 618, y: 371 }, Point { x: 200, y: 700 }]
  places = buttons.map(middle_of) + (faces + street).map(point => place_of(tab, point))
  places.filter(place => 0 < place.y < 790)
}

test "whatever is tapped, a second tap there adds nothing, even if it strays and is held" {
  set_time_limit(240s)
  scene = scenes[each(0..scenes.size)]
  tab = open_on_phone()
  tab.resize(390, 800)
  set_scene(tab, scene)
  for place in places_to_tap(tab) {
    tap(tab, place)
    once = outcome(tab)
    tap(tab, place.plus(5, 3), hold: 600ms)
    expect outcome(tab) == once
    set_scene(tab, scene)
  }
}

test "two quick taps on a dial turn it twice, and two on a hood lift it and lower it" {
  set_time_limit(120s)
  tab = open_full_town_on_phone()
  for part in [Part.dial, :hood] {
    place = place_of_part(tab, part, 4)
    tap(tab, place)
    expect saved_dryer(tab, 4).is_lifted == (part == :hood)
    wait(180ms)
    tap(tab, place)
    expect saved_dryer(tab, 4).blast == :gale and not saved_dryer(tab, 4).is_lifted
  }
}

test "two quick taps on a button that stays as it is both count" {
  tab = open_on_phone()
  place = middle_of(tab.bounding_box("Hurry"))
  for is_pressed in ["true", "false"] {
    tap(tab, place)
    expect tab.attribute("Hurry", "aria-pressed") == is_pressed
    wait(180ms)
  }
}

test "a second tap counts if it's later or elsewhere, and so does a key" {
  set_time_limit(120s)
  (gap, aside, counts) =
    each((490ms, 0.0, false), (510ms, 0.0, true), (0ms, 25.0, false), (0ms, 40.0, true))
  tab = open_on_phone()
  place = middle_of(tab.bounding_box("Pause")).plus(-20, 0)
  tap(tab, place)
  wait(gap)
  tap(tab, place.plus(aside, 0))
  expect tab.is_visible("Pause") == counts
  tab.press_in("Hurry", "enter")
  expect tab.attribute("Hurry", "aria-pressed") == "true"
}

test "on a tablet, where the salon stays put, a double tap on a parade traces it" {
  set_time_limit(120s)
  tab = open_on_phone(width: 1200, height: 750)
  wait(26s)
  place = place_of(tab, Point { x: 1100, y: 620 })
  for _ in 0..2 {
    tap(tab, place)
    expect tab.texts(css("h2")) == ["The bear has bought nine boats."]
  }
}

test "in a narrow window, a mouse's double click in the street traces what one click does" {
  set_time_limit(120s)
  tab = open_salon()
  tab.resize(390, 800)
  tab.store(:local, "town", json.encode(full_town()))
  for plot in [0, 13] {
    happening = full_town().happenings[plot]
    place = plot_place(tab, happening)
    for _ in 0..2 {
      tab.point_at(css("html"), place.x, place.y)
      tab.pointer_down()
      tab.pointer_up()
      wait(180ms)
    }

    expect tab.texts(css("h2")) == [happening.sentence().text()]
    expect tab.stored(:local, "salon") is none
    tab.click("Close")
  }
}

test "a tap on something that goes from under the finger doesn't act on an earlier press in the salon" {
  set_time_limit(120s)
  is_cancelled = each(false, true)
  tab = open_on_phone()
  tab.click("Pause")
  touch(tab, place_of_part(tab, :hood, 4))
  if is_cancelled { tab.cancel_touch() } else { tab.finger_up() }
  wait(1s)
  salon = tab.stored(:local, "salon")
  expect (salon is none) == is_cancelled
  touch(tab, middle_of(tab.bounding_box(css(".welcome"))))
  tab.store(:local, "town", town_with_ghosts())
  tab.finger_up()
  expect tab.stored(:local, "salon") == salon
}

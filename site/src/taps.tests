// Two taps in quick succession, on a touch screen.
import json
import test_tabs { BrowserTab, css, wait }
import ./art/floor_plan { FloorPlan }
import ./art/plots
import ./art/sketch { Point }
import ./rules/salon { Salon }
import ./rules/town { Happening }
import ./visits {
  ghosts, is_inside, phone_screen, town_with_ghosts, full_town, middle_of, moves_left,
  open_on_phone, place_of, progress, touch,
}

with test_tabs

fn open_full_town(width: Int = 390, height: Int = 800) -> BrowserTab {
  tab = open_on_phone(width: width, height: height)
  tab.click("Pause")
  tab.store(:local, "town", json.encode(full_town()))
  tab
}

fn tap(tab: BrowserTab, place: Point, hold: Duration = 50ms) {
  touch(tab, place)
  wait(hold)
  tab.finger_up()
}

fn plot_place(tab: BrowserTab, happening: Happening) -> Point {
  window = FloorPlan.stacked.window()
  place_of(
    tab,
    plots.home(happening.plot, happening.sentence()).middle.plus(window.left, window.top),
  )
}

fn saved_salon(tab: BrowserTab) -> Salon {
  json.decode<Salon>(tab.stored(:local, "salon") else panic("the salon wasn't saved"))
}

test "a double tap on any plot traces what one tap does, and a later tap traces another" {
  set_time_limit(240s)
  tab = open_full_town()
  town = full_town()
  for happening in town.happenings {
    place = plot_place(tab, happening)
    tap(tab, place)
    wait(180ms)
    tap(tab, place)
    wait(1s)
    expect tab.texts(css("h2")) == [happening.sentence().text()]

    close_up = plots.close_up(happening.plot, happening.sentence()).area()
    other = town.happenings.first_where(it => {
      it != happening and not close_up.has(plots.home(it.plot, it.sentence()).middle)
    }) else panic("nothing else is in sight")

    tap(tab, plot_place(tab, other))
    expect tab.texts(css("h2")) == [other.sentence().text()]
    tab.tap("Close")
  }

  expect tab.stored(:local, "salon") is none
}

test "a double tap on a button that gives way to the chairs presses it once, and meddles with nobody" {
  set_time_limit(240s)
  (width, height) = each((390, 800), (412, 915))
  button = each("Get them talking", "Close", "Try Vera’s wish")
  tab = open_full_town(width: width, height: height)
  for gap in [120ms, 300ms, 450ms] {
    for hold in [50ms, 350ms] {
      if button == "Try Vera’s wish" {
        tab.click("Wishes")
        tab.hover(button)
      } else {
        tap(tab, plot_place(tab, full_town().happenings[0]))
      }

      wait(1s)
      place = middle_of(tab.bounding_box(button))
      tap(tab, place)
      wait(gap)
      touch(tab, place)
      wait(hold)
      expect tab.count(css("#salon.carrying")) == 0
      tab.finger_up()
      expect tab.stored(:local, "salon") is none and not tab.is_visible("Customer")
      if button == "Try Vera’s wish" {
        expect moves_left(tab) == "1 of 1 move left"
        tab.click("Leave")
      } else {
        expect progress(tab)
          == if button == "Close" { "Chair 1, trip 1" } else { "Chair 1, trip 2" }
      }
    }
  }
}

// All that a tap could change.
fn outcome(tab: BrowserTab) -> (Text, Text?, Text?) {
  (tab.screen(), tab.stored(:local, "salon"), tab.stored(:local, "town"))
}

// Starts afresh with one happening, and presses these buttons.
fn set_scene(tab: BrowserTab, buttons: [Text]) {
  tab.store(:local, "salon", none)
  tab.store(:local, "town", town_with_ghosts())
  tab.reload()
  tab.set_frame_rate(1)
  tab.press_in("Pause", "enter")
  for button in buttons { tab.press_in(button, "enter") }
}

const scenes: List<List<Text>> = [
  [],
  ["Salon"],
  ["Town"],
  ["Town", ghosts],
  ["Town", "Sweep the street"],
  ["Wishes", "Try Vera’s wish"],
]

// Hurry, Sound, dials and hoods are left out, since they stay put and are meant to be tapped twice.
test "whatever is tapped, a second tap there adds nothing, even if it strays and is held" {
  set_time_limit(240s)
  scene = scenes[each(0..scenes.size)]
  tab = open_on_phone()
  set_scene(tab, scene)
  buttons = tab.bounding_boxes(css("button")).filter(box => {
    is_inside(box, phone_screen)
      and not ["Hurry", "Sound"].any(name => tab.bounding_box(name) == box)
  })

  faces = [2, 10, 18, 26, 34].map(chair => FloorPlan.stacked.seat(chair).plus(0, -42))
  street = [Point { x: 618, y: 371 }, Point { x: 200, y: 700 }]
  for place in buttons.map(middle_of) + (faces + street).map(point => place_of(tab, point)) {
    set_scene(tab, scene)
    tap(tab, place)
    once = outcome(tab)
    tap(tab, place.plus(5, 3), hold: 600ms)
    expect outcome(tab) == once
  }
}

test "two quick taps on a dial turn it twice, and two on a hood lift it and lower it" {
  set_time_limit(120s)
  tab = open_full_town()
  for down in [24.0, -120] {
    place = place_of(tab, FloorPlan.stacked.seat(3).plus(0, down))
    tap(tab, place)
    expect saved_salon(tab).dryers[3].is_lifted == (down < 0)
    wait(180ms)
    tap(tab, place)
    expect saved_salon(tab).dryers[3].blast == :gale and not saved_salon(tab).dryers[3].is_lifted
  }
}

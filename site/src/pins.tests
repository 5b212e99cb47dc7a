// Pins, from end to end.
import json
import test_tabs { BrowserTab, becomes_true, css, wait }
import ./art/floor_plan { FloorPlan }
import ./art/plots { Spot }
import ./art/sketch { Point, bounds }
import ./rules/town { Plot }
import ./saves {
  ghosts, old_salon_after, plots_pinned, plots_taken, saved_town, town_with_ghosts, veras_rosette,
}
import ./visits {
  bear_brown, boats, click_at, click_on, full_town, gale_red, goats, granted, has_ink, is_inside,
  moves_left, open_on_phone, open_salon, phone_screen, progress, street, swap_seats, take_up,
  tap_at, tell, wait_for_last_chair,
}

with test_tabs

// Presses the button beside an entry on the Town leaf.
fn press_pin(tab: BrowserTab, plot: Int) {
  tab.click("Town")
  tab.click(css(".pin[aria-describedby=happening-{plot}]"))
}

fn pin_buttons(tab: BrowserTab) -> List<Text> {
  tab.click("Town")
  tab.texts(css(".happenings .pin"))
}

// Where a pin's waist would be on the floor plan. Only its top and a glint are drawn later.
fn pin_place(spot: Spot, plan: FloorPlan = :horseshoe) -> Point {
  marks = Spot { ..spot, is_pinned: true }.picture().0.sketch()
  waist = bounds([marks[marks.size - 3]]).middle()
  spot.middle.plus(plan.window().left + waist.x, plan.window().top + waist.y)
}

fn is_pin_painted(tab: BrowserTab, plot: Plot, plan: FloorPlan = :horseshoe) -> Bool {
  wait(3s)  // A hurried parade is over by then.
  town = saved_town(tab)
  happening = town.at(plot) else panic("that plot is empty")
  place = pin_place(plots.home(plot, happening.sentence()), plan: plan)
  has_ink(tab, place.x, place.y, 6, gale_red)
}

// It's in a hurry, and Vera's wish is waiting.
fn open_with_wish() -> BrowserTab {
  tab = open_salon()
  tab.click("Hurry")
  take_up(tab, "Vera")
  tab
}

test "pinned goats outlast fifteen misses, and leave with the next once they're unpinned" {
  set_time_limit(400s)
  tab = open_with_wish()
  click_on(tab, :hood, 35)
  tell(tab)
  tab.click("Town")
  tab.click(goats)
  tab.press_in("Pin it", "enter")
  expect tab.texts(css("h2")) == [goats] and tab.is_focused("Unpin it")
  tab.click("Close")
  tab.click("Start again")
  tab.click("Salon")
  tab.click("Worst exaggerator to the end")
  tell(tab)
  tab.click("Start again")
  for _ in 0..13 { tell(tab) }
  expect street(tab) == List.filled(13, Text(boats)) + ["The bear has bought forty boats.", goats]
  tell(tab)
  fifteen = street(tab)
  expect fifteen == List.filled(14, Text(boats)) + [goats]
  expect plots_taken(tab) == [0, 2, 3, 4, 5, 6, 7, 8, 9, 10, 11, 12, 13, 14, 1]
  expect plots_pinned(tab) == [0] and is_pin_painted(tab, 0) and not is_pin_painted(tab, 1)

  order = plots_taken(tab)
  tab.focus(goats)
  tab.press("tab")
  expect tab.is_focused("Unpin it")
  tab.press("space")
  expect tab.texts(css("h2")) == ["Out in the street"] and plots_pinned(tab).is_empty()
  expect street(tab) == fifteen and plots_taken(tab) == order and not is_pin_painted(tab, 0)
  tell(tab)
  expect street(tab) == List.filled(15, Text(boats)) and plots_taken(tab) == order[1..] + [0]
  expect plots_pinned(tab).is_empty() and not is_pin_painted(tab, 0)
}

test "pinned pigs keep their plot in the sky through seven lots of snails" {
  set_time_limit(300s)
  tab = open_salon()
  tab.click("Hurry")
  take_up(tab, "Amelia")
  tab.click("Salon")
  tab.type("Customer", "14. Rocco")
  tab.click("Gale")
  click_on(tab, :hood, 29)
  tell(tab)
  press_pin(tab, 15)
  take_up(tab, "Miss Dash")
  swap_seats(tab, "30. Amelia", "40. Vera")
  for chair in [24, 25] { click_on(tab, :hood, chair) }
  for _ in 0..7 { tell(tab) }
  snails = List.filled(6, Text("The vet has led three supersonic snails."))
  expect street(tab) == snails + ["The mayor has bought two flying pigs."]
  expect plots_taken(tab) == [15, 17, 18, 19, 20, 21, 16] and plots_pinned(tab) == [15]
  expect is_pin_painted(tab, 15)
}

test "a sweep leaves just the pinned one of three twins, which outlasts a reload" {
  set_time_limit(240s)
  tab = open_with_wish()
  for _ in 0..3 { tell(tab) }
  press_pin(tab, 1)
  expect pin_buttons(tab) == ["Pin it", "Unpin it", "Pin it"]
  expect [0, 1, 2].map(plot => is_pin_painted(tab, plot)) == [false, true, false]
  expect tab.count(css(".drawing-pin")) == 1
  expect tab.color_at(css(".happenings li:nth-child(2) .drawing-pin"), 12, 12).g < 130
  tab.click("Sweep the street")
  expect tab.has_text(css("dialog"), "except what's pinned. That stays on its plot.")
  tab.click("Sweep it")
  expect street(tab) == [boats] and plots_taken(tab) == [1]
  expect not tab.is_visible("Sweep the street")

  tab.reload()
  expect pin_buttons(tab) == ["Unpin it"] and is_pin_painted(tab, 1)
  tab.click(boats)
  expect tab.texts(css("#truth")) == ["The dull truth: The mayor has bought a coat."]
  for button in ["Unpin it", "Close", "Sweep the street", "Sweep it"] { tab.click(button) }
  expect street(tab).is_empty() and not tab.is_visible("Sweep the street")
}

test "pinning costs no move, and holds up neither a wish's trip, its parade nor its ovation" {
  set_time_limit(240s)
  tab = open_with_wish()
  tell(tab)
  wait(3s)  // Until then, chair 40's bubble is over Yuki.
  tab.click("Hurry")
  click_on(tab, :hood, 35)
  tab.click("Tell it")
  tab.click("Gossip")
  wait(7s)
  tab.set_frame_rate(10)
  while progress(tab) != "Chair 10, trip 1" { wait(100ms) }
  tab.click("Pause")
  tab.set_frame_rate(2)
  press_pin(tab, 0)
  wait(2s)
  expect plots_pinned(tab) == [0] and tab.count(css(".toast")) == 0
  tab.click("Gossip")
  expect moves_left(tab) == "0 of 1 move left" and progress(tab) == "Chair 10, trip 1"
  tab.click("Play")
  expect becomes_true(60s, () => tab.is_visible("Bravo! The wish is granted."))

  // The goats sail past the empty pavement until 7.3 s, and the banner hangs until 8 s.
  wait(4s)
  press_pin(tab, 1)
  wait(1s)
  expect plots_pinned(tab) == [0, 1] and has_ink(tab, 600, 664, 60, bear_brown)
  wait(1500ms)
  expect has_ink(tab, 600, 300, 20, gale_red)
  wait(2s)
  expect not has_ink(tab, 600, 300, 20, gale_red) and not has_ink(tab, 600, 664, 60, bear_brown)
}

test "a pin in one tab is seen and kept by another" {
  set_time_limit(240s)
  (first, second) = (open_with_wish(), open_salon())
  second.click("Pause")
  first.store(:local, "town", json.encode(full_town()))
  second.click("Salon")
  second.click("All hoods up")
  before = street(second)
  expect not is_pin_painted(second, 0)
  press_pin(first, 0)
  expect is_pin_painted(second, 0)
  expect pin_buttons(second) == List.filled(21, Text("Pin it")) + ["Unpin it"]
  for button in ["Gossip", "Hurry", "Play"] { second.click(button) }
  wait_for_last_chair(second)
  expect street(second)[1..] == before[..20] + [before[21]] and street(first) == street(second)
  expect plots_taken(first).last() == 1 and plots_pinned(first) == [0]
}

test "a town that was saved before pins has none, and its twins are pinned one at a time" {
  set_time_limit(120s)
  (salon, rosettes) = (old_salon_after([:lift(34)]), veras_rosette())
  tab = open_salon()
  tab.store(:local, "town", town_with_ghosts(plots: [19, 15]))
  tab.store(:local, "salon", salon)
  tab.store(:local, "rosettes", rosettes)
  tab.reload()
  expect street(tab) == [ghosts, ghosts] and pin_buttons(tab) == ["Pin it", "Pin it"]
  press_pin(tab, 15)
  expect plots_taken(tab) == [19, 15] and plots_pinned(tab) == [15]
  expect tab.stored(:local, "salon") == salon and tab.stored(:local, "rosettes") == rosettes
  expect granted(tab) == "1 of 12"
}

test "on a phone, the bear is pinned from its trace, and what its story becomes isn't" {
  set_time_limit(240s)
  tab = open_on_phone()
  wait(31s)
  tap_at(tab, 306, 840)
  wait(1s)
  (salon, panel) = (tab.bounding_box(css("#salon")), tab.bounding_box(css(".panel")))
  expect is_inside(salon, phone_screen)
    and is_inside(panel, phone_screen)
    and not salon.overlaps(panel)
  for button in ["Close", "Get them talking", "Pin it"] {
    expect is_inside(tab.bounding_box(button), panel)
  }

  for button in ["Pin it", "Get them talking", "Hurry"] { tab.tap(button) }
  wait_for_last_chair(tab)
  expect pin_buttons(tab) == ["Pin it", "Unpin it"] and plots_pinned(tab) == [0]
  tab.tap("Gossip")

  // The bubble covers the road until it's past the first row.
  expect becomes_true(30s, () => is_pin_painted(tab, 0, plan: :stacked))
}

test "a close-up wears its pin, and a click on that doesn't go through to what's behind" {
  set_time_limit(120s)
  tab = open_salon()
  town = full_town()
  tab.store(:local, "town", json.encode(town))
  click_at(tab, 690, 810)
  place = pin_place(plots.close_up(0, town.happenings[0].sentence()))
  wait(1s)
  expect not has_ink(tab, place.x, place.y, 6, gale_red)
  tab.click("Pin it")
  wait(1s)
  expect has_ink(tab, place.x, place.y, 6, gale_red)
  click_at(tab, place.x, place.y)
  expect tab.texts(css("h2")) == ["The bear has bought two mayors."]
}

fn open_list_of_full_town() -> BrowserTab {
  tab = open_salon()
  tab.store(:local, "town", json.encode(full_town()))
  tab.click("Town")
  tab
}

test "nothing is pinned if another tab has only just put a twin in the happening's place" {
  set_time_limit(120s)
  is_traced = each(false, true)
  tab = open_list_of_full_town()
  if is_traced { tab.click("The bear has bought two mayors.") }
  var town = full_town()
  town.welcome(copy town.happenings[0].story)
  tab.store(:local, "town", json.encode(town), is_heard: false)
  tab.click(css(".pin[aria-describedby=happening-0]"))
  expect tab.is_visible("That has already left town.") and saved_town(tab) == town
  expect tab.texts(css("h2")) == ["Out in the street"] and tab.count(css(".drawing-pin")) == 0
}

test "a pin that this tab never heard about outlasts whatever it does next" {
  set_time_limit(120s)
  deed = each("the same pin", "another pin", "a sweep", "an arrival")
  tab = open_list_of_full_town()
  if deed == "a sweep" { tab.click("Sweep the street") }
  var town = full_town()
  expect town.set_pinned(copy town.happenings[0], true) is none
  tab.store(:local, "town", json.encode(town), is_heard: false)
  match deed {
    "the same pin" => press_pin(tab, 0)
    "another pin" => press_pin(tab, 5)
    "a sweep" => tab.click("Sweep it")
    else => {
      for button in ["Gossip", "Hurry"] { tab.click(button) }
      wait_for_last_chair(tab)
    }
  }

  expect saved_town(tab).happenings[0] == town.happenings[0]
  expect plots_pinned(tab).size == if deed == "another pin" { 2 } else { 1 }
}

test "another tab's pins end neither a parade nor a trace" {
  set_time_limit(120s)
  first = open_salon()
  first.click("Hurry")
  wait_for_last_chair(first)
  first.click("Pause")
  second = open_salon()
  press_pin(second, 0)
  expect progress(first) == "Chair 40, trip 1" and pin_buttons(first) == ["Unpin it"]
  first.click(boats)
  first.click(css("button.entry", showing: "Bunty"))
  press_pin(second, 0)
  expect first.texts(css("[aria-pressed=true] .blame b")) == ["Bunty"]
    and first.is_visible("Pin it")
}

test "with all the pins that a town can take, one more is refused, and the bear still arrives" {
  set_time_limit(120s)
  var town = full_town()
  for happening in full_town().happenings.reversed() { _ = town.set_pinned(happening, true) }
  tab = open_salon()
  tab.store(:local, "town", json.encode(town))
  for plot in [0, 15] { press_pin(tab, plot) }
  expect tab.has_text(css(".toasts"), "Unpin something there first.") and saved_town(tab) == town
  expect tab.count(css(".drawing-pin")) == 20
  for button in ["Gossip", "Hurry"] { tab.click(button) }
  wait_for_last_chair(tab)
  expect street(tab)[0] == boats and saved_town(tab).happenings[..21] == town.happenings[1..]
}

test "the keyboard's place isn't handed to an arrival on the same plot" {
  set_time_limit(120s)
  tab = open_list_of_full_town()
  tab.focus(css(".pin[aria-describedby=happening-0]"))
  var town = full_town()
  town.welcome(copy town.happenings[0].story)
  tab.store(:local, "town", json.encode(town))
  tab.press("enter")
  expect plots_pinned(tab).is_empty()
}

test "a pin holds when there's no room to save it" {
  set_time_limit(120s)
  tab = open_list_of_full_town()
  tab.set_storage_full(true)
  press_pin(tab, 3)
  for button in ["Sweep the street", "Sweep it"] { tab.click(button) }
  expect pin_buttons(tab) == ["Unpin it"]
}

import json
import test_tabs { BoundingBox, BrowserTab, css, wait }
import ./art/captions
import ./art/floor_plan { FloorPlan }
import ./art/sketch { Point }
import ./rules/customers { Customer }
import ./rules/salon { Salon }
import ./saves { saved_salon }
import ./visits {
  Part, Part, click_at, click_on, full_town, moves_left, open_on_phone, open_salon, place_of_part,
  point_at, point_to, progress, seats, take_up, tap_on, touch,
}

with test_tabs

fn first_three(tab: BrowserTab) -> Text { seats(tab)[..3].join(", ") }

fn pick_up_dot(tab: BrowserTab) {
  point_to(tab, :face, 2)
  tab.pointer_down()
  point_at(tab, 200, 200)
}

test "dragging a customer onto another swaps them, and isn't taken for a click on the hood" {
  tab = open_salon()
  pick_up_dot(tab)
  point_to(tab, :hood, 3)
  tab.pointer_up()
  wait(5500ms)
  expect tab.texts(css(".blame"))[..2]
    == ["Dot misheard “coats” as “cats”", "The Major exaggerated “one” to “two”"]
  expect first_three(tab) == "1. Mrs Pring, 2. The Major, 3. Dot"
  click_on(tab, :face, 2)
  expect tab.value("Customer") == "major"
}

test "a customer who is dropped in the street, or let go by Escape, goes back to her chair" {
  tab = open_salon()
  pick_up_dot(tab)
  point_at(tab, 800, 500)
  tab.pointer_up()
  pick_up_dot(tab)
  point_to(tab, :face, 3)
  tab.press("escape")
  tab.pointer_up()
  expect first_three(tab) == "1. Mrs Pring, 2. Dot, 3. The Major"
}

fn slide(tab: BrowserTab, to: Point) {
  page = tab.bounding_box(css("html"))
  tab.finger_move(css("html"), to.x - page.x, to.y - page.y)
}

test "on a phone, a resting finger carries a customer, unless it's interrupted" {
  is_interrupted = each(false, true)
  tab = open_salon()
  tab.resize(390, 800)
  wait(1s)
  expect not tab.overflows_horizontally(css("html"))
  touch(tab, place_of_part(tab, :face, 2))
  wait(1s)
  slide(tab, place_of_part(tab, :face, 3))
  if is_interrupted { tab.cancel_touch() } else { tab.finger_up() }
  expect first_three(tab)
    == if is_interrupted {
      "1. Mrs Pring, 2. Dot, 3. The Major"
    } else {
      "1. Mrs Pring, 2. The Major, 3. Dot"
    }
}

test "a click on the bubble doesn't lift a hood that's hidden behind it" {
  tab = open_salon()
  wait(1s)
  click_on(tab, :hood, 5)
  tab.click("Salon")
  tab.type("Customer", "5. Fifi")
  expect tab.texts(css("#odds")) == ["Changes 8 stories in 100."]
}

test "wherever the bubble rests, no click or drag on it reaches the chairs behind" {
  set_time_limit(180s)
  plan = each(FloorPlan.horseshoe, :stacked)
  tab = if plan == :stacked { open_on_phone() } else { open_salon() }
  for _ in 0..5 {
    wait(4500ms)
    tab.click("Pause")
    number = progress(tab).cut(',').0.replace("Chair ", "").to_int() else panic("no chair is shown")
    bubble = captions.bubble_spot(plan, number - 1)
    for (x, y) in [(-125.0, 0.0), (125.0, 0.0), (0.0, -85.0), (0.0, 85.0), (-100.0, 70.0)] {
      click_at(tab, bubble.x + x, bubble.y + y)
    }

    tab.pointer_down()
    point_to(tab, :face, 1)
    tab.pointer_up()
    expect tab.stored(:local, "salon") is none and not tab.is_visible("Customer")
    tab.click("Gossip")
    tab.click("Play")
  }
}

test "a customer can be dropped behind the bubble" {
  tab = open_salon()
  wait(1s)
  pick_up_dot(tab)
  point_to(tab, :face, 5)
  tab.pointer_up()
  expect first_three(tab) == "1. Mrs Pring, 2. Fifi, 3. The Major"
}

fn carry(tab: BrowserTab, from: Point, to: Point) {
  touch(tab, from)
  wait(500ms)
  expect tab.count(css("#salon.carrying")) == 1
  slide(tab, to)
  tab.finger_up()
}

fn sitter(tab: BrowserTab, chair: Int) -> Customer {
  salon = if tab.stored(:local, "salon") is none { Salon() } else { saved_salon(tab) }
  salon.seating[chair - 1]
}

test "on a phone, a customer who is dropped on her card goes back, but swaps with one in sight" {
  set_time_limit(120s)
  tab = open_on_phone()
  tab.tap("Pause")
  tap_on(tab, :face, 6)
  carry(tab, place_of_part(tab, :face, 6), Point { x: 195, y: 620 })
  expect sitter(tab, 6) == :beryl and sitter(tab, 28) == :peg
  expect tab.stored(:local, "salon") is none and tab.value("Customer") == "beryl"
  carry(tab, place_of_part(tab, :face, 6), place_of_part(tab, :face, 4))
  expect sitter(tab, 4) == :beryl and sitter(tab, 6) == :okafor
}

fn is_under(place: Point, covers: [BoundingBox]) -> Bool {
  covers.any(box => 0 <= place.x - box.x <= box.width and 0 <= place.y - box.y <= box.height)
}

type Cover = card | buttons | wish

test "a drop swaps with whoever is in sight, and with nobody who is covered" {
  set_time_limit(180s)
  (cover, height) = each((Cover.card, 800), (Cover.buttons, 620), (Cover.wish, 500))
  tab = open_salon()
  tab.resize(390, height)
  tab.click("Pause")
  if cover == :card { click_on(tab, :face, 6) }
  if cover == :wish {
    take_up(tab, "Vera")
    tab.scroll_by(css("#wished"), 0, 300)
  }

  wait(1s)
  covers = tab.bounding_boxes(css(".programme, .playbill, .transport"))

  // Every third chair's, a little off centre, since one's middle is on the very edge of a button.
  faces = List
    .filled_by(14, at => place_of_part(tab, :face, 1 + at * 3).plus(8, 0))
    .filter(face => 0 < face.y < F64(height))
  are_in_sight = faces.map(face => not is_under(face, covers))
  expect are_in_sight.has(false)
  from = are_in_sight.find(true) else panic("nobody is in sight")
  page = tab.bounding_box(css("html"))
  for at, face in faces {
    if at == from { continue }
    tab.point_at(css("html"), faces[from].x - page.x, faces[from].y - page.y)
    tab.pointer_down()
    tab.point_at(css("html"), face.x - page.x, face.y - page.y)
    tab.pointer_up()
    has_swapped = tab.stored(:local, "salon") is not none or moves_left(tab) == "0 of 1 move left"
    expect has_swapped == are_in_sight[at]
    if cover == :wish { tab.click("Start again") } else { tab.store(:local, "salon", none) }
  }
}

test "a bubble doesn't take a click while it's flying past, or once it has gone" {
  set_time_limit(120s)
  (time, chair) = each((4s, 6), (15s, 40))
  tab = open_salon()
  tab.click("Salon")
  tab.click("All hoods up")
  tab.click("Gossip")
  wait(time)
  expect progress(tab) == "Chair {chair}, trip 1"
  bubble = captions.bubble_spot(:horseshoe, chair - 1)
  click_at(tab, bubble.x + 20, bubble.y)
  expect tab.is_visible("Customer")
}

test "a drag that begins away from the chairs does nothing to the one that it ends on" {
  set_time_limit(120s)
  tab = open_salon()
  tab.click("Pause")
  tab.store(:local, "town", json.encode(full_town()))

  // From the sky, a happening, the surtitles and the bubble, to the Major's hood, face and dial.
  for (x, y) in [(800.0, 300.0), (690.0, 810.0), (800.0, 60.0), (150.0, 430.0)] {
    for end in [Part.hood, :face, :dial] {
      point_at(tab, x, y)
      tab.pointer_down()
      point_to(tab, end, 3)
      tab.pointer_up()
      expect tab.stored(:local, "salon") is none and not tab.is_visible("Customer")
      tab.click("Gossip")
    }
  }
}

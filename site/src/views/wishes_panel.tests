import json
import test_tabs { BoundingBox, BrowserTab, becomes_true, css, wait }
import ../rules/moves { salon_after }
import ../rules/wishes { Wish }
import ../saves { ghosts, old_rosette, old_rosettes, town_with_ghosts, veras_rosette }
import ../visits {
  click_at, click_on, full_town, goats, granted, has_ink_on, is_inside, moves_left, open_on_phone,
  open_salon, phone_screen, street, swap_seats, tag_blue, take_up, tap_on, tell,
  wait_for_last_chair,
}

with test_tabs

fn has_rosette(tab: BrowserTab, chair: Int) -> Bool {
  wait(1s)
  has_ink_on(tab, :rosette, chair, 4, tag_blue)
}

test "Yuki's hood grants Vera's wish, and stays the winning move when a swap grants it too" {
  set_time_limit(180s)
  tab = open_salon()
  take_up(tab, "Vera")
  click_on(tab, :hood, 35)
  click_on(tab, :hood, 2)
  expect tab.has_text(css("body"), "That would take more moves than this wish allows.")
  expect moves_left(tab) == "0 of 1 move left" and not has_rosette(tab, 40)
  tab.click("Tell it")
  wait(10s)
  tab.click("Stop")
  expect granted(tab) == "0 of 12"
  tab.click("Hurry")
  tell(tab)
  wait(10s)
  expect granted(tab) == "1 of 12" and has_rosette(tab, 40) and not has_rosette(tab, 39)
  click_at(tab, 620, 840)
  expect tab.texts(css("h2")) == [goats]
  expect tab.texts(css("#truth")) == ["The dull truth: The mayor has bought a coat."]

  for (other, verdict) in [
    ("34. Hattie", "Bravo! The wish is granted."),
    ("36. Norma", "A miss: The bear has bought nine boats."),
  ] {
    tab.click("Start again")
    swap_seats(tab, "35. Yuki", other)
    tell(tab)
    expect tab.texts(css("#note")).join("") == verdict and granted(tab) == "1 of 12"
    expect tab.texts(css(".won li")) == ["Lift Yuki’s hood (chair 35)."]
  }
}

test "the right sentence grants nothing in ordinary gossip" {
  set_time_limit(120s)
  tab = open_salon()
  click_on(tab, :hood, 35)
  tab.click("Hurry")
  wait_for_last_chair(tab)
  expect street(tab) == [goats] and granted(tab) == "0 of 12"
}

test "rosettes that can't be read or believed are dropped, and the salon and town are kept" {
  set_time_limit(180s)
  tab = open_salon()
  tab.store(:local, "salon", json.encode(salon_after([:swap(:hyperbola, :vera)])))
  tab.store(:local, "town", town_with_ghosts())
  tab.store(:local, "rosettes", veras_rosette())
  expect granted(tab) == "1 of 12"
  damaged: List<Text> = [
    `{"won":[`,
    veras_rosette(moves: []),
    veras_rosette(moves: [:lift(0), :lift(34)]),
  ]
  for text in damaged {
    tab.store(:local, "rosettes", text)
    tab.reload()
    expect granted(tab) == "0 of 12" and street(tab) == [ghosts]
    tab.click("Salon")
    expect tab.is_disabled("Worst exaggerator to the end")
  }
}

test "a wish can be granted by keyboard, and keeps a rosette that this tab never heard about" {
  set_time_limit(120s)
  tab = open_salon()
  tab.press_in("Hurry", "enter")
  tab.press_in("Gossip", "end")
  tab.press_in("Try Peg’s wish", "enter")
  expect tab.is_focused("Tell it")
  tab.press_in("Wishes", "left")
  tab.press("left")
  tab.press_in("Worst exaggerator to the end", "enter")
  tab.store(:local, "rosettes", veras_rosette(), is_heard: false)
  tab.press_in("Tell it", "enter")
  expect tab.is_focused("Stop") and becomes_true(60s, () => tab.is_visible("Tell it"))
  expect tab.is_focused("Tell it") and granted(tab) == "2 of 12"
}

// Whether the wish, its buttons and the whole salon are on the screen, with none covered.
fn is_all_in_sight(tab: BrowserTab, whole: BoundingBox = phone_screen) -> Bool {
  parts = tab.bounding_boxes(css("#wished, #moves-left, #note, #salon, .stage button"))
  programme = tab.bounding_box(css(".programme"))
  parts.size == 11 and parts.all(part => {
    is_inside(part, whole)
      and not part.overlaps(programme)
      and parts.count(other => other.overlaps(part)) == 1
  })
}

test "on a phone, any wish is seen with all forty chairs, which a hint or a miss doesn't move" {
  set_time_limit(240s)
  tab = open_on_phone()
  tab.click("Hurry")
  for wish in Wish.all {
    take_up(tab, wish.customer.title)
    expect is_all_in_sight(tab)
    salon = tab.bounding_box(css("#salon"))
    if wish == :snails { tell(tab) } else { tab.tap("Hint") }
    expect is_all_in_sight(tab) and tab.bounding_box(css("#salon")) == salon
  }
}

test "two tabs share their rosettes, which outlast a sweep, putting the salon back and a reload" {
  set_time_limit(240s)
  (phone, second) = (open_on_phone(), open_salon())
  take_up(phone, "Vera")
  tap_on(phone, :hood, 35)
  take_up(second, "Peg")
  swap_seats(second, "20. Dame Hyperbola", "40. Vera")
  phone.tap("Hurry")
  phone.tap("Tell it")
  second.click("Hurry")
  tell(second)
  wait(3s)
  expect phone.texts(css("#note")) == ["Bravo! The wish is granted."] and is_all_in_sight(phone)
  expect granted(phone) == "2 of 12" and granted(second) == "2 of 12"
  expect street(second).sorted() == [goats, "The vet has found forty cats."]

  for button in ["Sweep the street", "Sweep it", "Leave", "Salon"] { second.click(button) }
  second.click("Put the salon back as it was")
  second.click("Put it back")
  phone.reload()
  second.reload()
  expect granted(phone) == "2 of 12" and granted(second) == "2 of 12"
  swap_seats(second, "20. Dame Hyperbola", "40. Vera")
  second.click("Gossip")
  expect has_rosette(second, 20) and not has_rosette(second, 40)
}

test "a trip is all in sight on a small laptop too, and when it's begun from a phone's card" {
  set_time_limit(120s)
  (width, height) = each((390, 800), (1024, 600), (1366, 650))
  tab = open_salon()
  tab.resize(width, height)
  take_up(tab, "The Major")
  tab.click("Salon")
  tab.click("Tell it")
  expect is_all_in_sight(tab, whole: BoundingBox {
    x: 0,
    y: 0,
    width: F64(width),
    height: F64(height),
  })
}

test "a trace holds a wish's trip, which then comes true in a full town" {
  set_time_limit(180s)
  tab = open_salon()
  tab.store(:local, "town", json.encode(full_town()))
  tab.click("Hurry")
  take_up(tab, "Vera")
  click_on(tab, :hood, 35)
  tab.click("Tell it")
  wait(2s)
  click_at(tab, 690, 810)
  wait(10s)
  expect tab.is_visible("Stop") and tab.is_visible("Get them talking")
  tab.click("Close")
  wait(4s)
  expect street(tab).size == 22 and street(tab)[0] == goats and granted(tab) == "1 of 12"
}

test "all twelve rosettes load together, each with its own moves" {
  set_time_limit(120s)
  won = Wish.all.map(wish => old_rosette(wish.name, wish.solution()))
  tab = open_salon()
  tab.store(:local, "rosettes", old_rosettes(won))
  tab.reload()
  expect granted(tab) == "12 of 12" and tab.count(css(".won li")) == 24
  expect tab.texts(css("#wish-newts .won li")) == [
    "Swap Gert with Vera.",
    "Lift Rocco’s hood (chair 14).",
    "Turn Bunty’s dryer (chair 24) to gale.",
  ]
}

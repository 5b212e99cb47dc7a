import test_tabs { BrowserTab, css, wait }
import ./visits { click_at, open_salon, point_at }

with test_tabs

fn first_three(tab: BrowserTab) -> Text {
  tab.click("Salon")
  tab.texts(css("[aria-label=Customer] option"))[..3].join(", ")
}

fn pick_up_dot(tab: BrowserTab) {
  point_at(tab, 160, 225)
  tab.pointer_down()
  point_at(tab, 200, 200)
}

test "dragging a customer onto another swaps them, and isn't taken for a click on the hood" {
  tab = open_salon()
  pick_up_dot(tab)
  point_at(tab, 258, 160)
  tab.pointer_up()
  wait(5500ms)
  expect tab.texts(css(".blame"))[..2]
    == ["Dot misheard “coats” as “cats”", "The Major exaggerated “one” to “two”"]
  expect first_three(tab) == "1. Mrs Pring, 2. The Major, 3. Dot"
  click_at(tab, 160, 225)
  expect tab.value("Customer") == "major"
}

test "a customer who is dropped in the street, or let go by Escape, goes back to her chair" {
  tab = open_salon()
  pick_up_dot(tab)
  point_at(tab, 800, 500)
  tab.pointer_up()
  pick_up_dot(tab)
  point_at(tab, 258, 225)
  tab.press("escape")
  tab.pointer_up()
  expect first_three(tab) == "1. Mrs Pring, 2. Dot, 3. The Major"
}

test "on a phone, a resting finger carries a customer, unless it's interrupted" {
  is_interrupted = each(false, true)
  tab = open_salon()
  tab.resize(390, 800)
  wait(1s)
  expect not tab.overflows_horizontally(css("html"))
  tab.finger_down(css("#salon"), 73, 400)
  wait(1s)
  tab.finger_move(css("#salon"), 118, 400)
  if is_interrupted { tab.cancel_touch() } else { tab.finger_up() }
  expect first_three(tab)
    == if is_interrupted {
      "1. Mrs Pring, 2. Dot, 3. The Major"
    } else {
      "1. Mrs Pring, 2. The Major, 3. Dot"
    }
}

test "a click on the bubble doesn't lift a hood that's hidden behind it" {
  tab = open_salon()
  wait(1s)
  click_at(tab, 160, 380)
  tab.click("Salon")
  tab.type("Customer", "5. Fifi")
  expect tab.texts(css("#odds")) == ["Changes 8 stories in 100."]
}

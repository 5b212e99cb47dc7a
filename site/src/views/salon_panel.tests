import test_tabs { css, wait }
import ../visits { click_at, gale_red, has_ink, open_salon, opening_blame, wait_for_last_chair }

with test_tabs

test "a customer whose hood is lifted hears perfectly" {
  tab = open_salon()
  click_at(tab, 160, 160)
  click_at(tab, 160, 225)
  expect tab.value("Customer") == "dot"
  expect tab.texts(css("#odds")) == ["Hears perfectly while the hood is up."]
  tab.click("Gossip")
  wait(5s)
  expect tab.texts(css(".said"))
    == ["The mayor has bought two coats.", "The mayor has bought a coat."]
}

test "a dial turns its own dryer up, and then back to the start" {
  set_time_limit(120s)
  tab = open_salon()
  click_at(tab, 160, 225)
  expect tab.texts(css("#odds")) == ["Changes 34 stories in 100."]
  wait(1s)
  expect not has_ink(tab, 160, 158, 10, gale_red)
  click_at(tab, 163, 304)
  wait(1s)
  expect tab.texts(css("#odds")) == ["Changes 85 stories in 100."]
  expect has_ink(tab, 160, 158, 10, gale_red) and not has_ink(tab, 258, 158, 10, gale_red)
  click_at(tab, 163, 304)
  expect tab.attribute("Purr", "aria-pressed") == "true"
}

test "with every hood up, the dull truth comes true, however loud the dryers" {
  tab = open_salon()
  tab.click("Salon")
  tab.click("All gale")
  tab.click("All hoods up")
  tab.click("Town")
  wait(14s)
  expect tab.texts(css(".happenings li")) == ["The mayor has bought a coat."]
}

test "the worst exaggerator makes the most of the last word" {
  tab = open_salon()
  tab.click("Salon")
  tab.click("All hoods up")
  tab.click("Worst exaggerator to the end")
  expect tab.is_disabled("Worst exaggerator to the end")
  tab.click("Lower the hood")
  tab.click("Gossip")
  wait_for_last_chair(tab)
  expect tab.texts(css(".blame"))
    == ["Dame Hyperbola exaggerated “one” to “forty”", "Mrs Pring told the dull truth"]
}

test "seats can be swapped from a card, and everything can be put back" {
  tab = open_salon()
  tab.click("Salon")
  tab.type("Customer", "2. Dot")
  tab.type("Swap seats with", "2. Dot")
  expect tab.is_disabled("Swap seats")
  tab.type("Swap seats with", "5. Fifi")
  tab.click("Swap seats")
  expect tab.value("Customer") == "dot" and tab.count(css("option", text: "5. Dot")) == 2
  tab.click("All gale")
  tab.click("Put the salon back as it was")
  tab.click("Gossip")
  wait_for_last_chair(tab)
  expect tab.texts(css(".blame")) == opening_blame
}

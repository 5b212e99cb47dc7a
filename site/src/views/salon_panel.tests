import json
import test_tabs { BrowserTab, css, wait }
import ../rules/salon { Salon }
import ../saves { saved_salon }
import ../visits {
  card, click_on, full_town, gale_red, has_ink, open_salon, opening_blame, progress, swap_seats,
  wait_for_last_chair,
}

with test_tabs

test "a customer whose hood is lifted hears perfectly" {
  tab = open_salon()
  click_on(tab, :hood, 2)
  click_on(tab, :face, 2)
  expect tab.value("Customer") == "dot"
  expect tab.texts(css("#odds")) == ["Hears perfectly while the hood is up."]
  tab.click("Gossip")
  wait(5s)
  expect tab.texts(css(".said"))
    == ["The mayor has bought two coats.", "The mayor has bought a coat."]
}

test "a dial turns its own dryer up, and then back to the start" {
  set_time_limit(120s)
  tab = open_salon()
  click_on(tab, :face, 2)
  expect tab.texts(css("#odds")) == ["Changes 34 stories in 100."]
  wait(1s)
  expect not has_ink(tab, 160, 158, 10, gale_red)
  click_on(tab, :dial, 2)
  wait(1s)
  expect tab.texts(css("#odds")) == ["Changes 85 stories in 100."]
  expect has_ink(tab, 160, 158, 10, gale_red) and not has_ink(tab, 258, 158, 10, gale_red)
  click_on(tab, :dial, 2)
  expect tab.attribute("Purr", "aria-pressed") == "true"
}

test "with every hood up, the dull truth comes true, however loud the dryers" {
  tab = open_salon()
  tab.click("Salon")
  tab.click("All gale")
  tab.click("All hoods up")
  tab.click("Town")
  wait(14s)
  expect tab.texts(css(".happenings .said")) == ["The mayor has bought a coat."]
}

test "the worst exaggerator makes the most of the last word" {
  tab = open_salon()
  tab.click("Salon")
  tab.click("All hoods up")
  tab.click("Worst exaggerator to the end")
  expect tab.is_disabled("Worst exaggerator to the end")
  tab.click("Lower the hood")
  tab.click("Gossip")
  wait_for_last_chair(tab)
  expect tab.texts(css(".blame"))
    == ["Dame Hyperbola exaggerated “one” to “forty”", "Mrs Pring told the dull truth"]
}

test "seats can be swapped from a card, and everything can be put back" {
  tab = open_salon()
  tab.click("Salon")
  tab.type("Customer", "2. Dot")
  tab.type("Swap seats with", "2. Dot")
  expect tab.is_disabled("Swap seats")
  tab.type("Swap seats with", "5. Fifi")
  tab.click("Swap seats")
  expect tab.value("Customer") == "dot" and tab.count(css("option", text: "5. Dot")) == 2
  tab.click("All gale")
  tab.click("Put the salon back as it was")
  tab.click("Put it back")
  tab.click("Gossip")
  wait_for_last_chair(tab)
  expect tab.texts(css(".blame")) == opening_blame
}

fn open_rearranged() -> BrowserTab {
  tab = open_salon()
  tab.click("Salon")
  tab.click("Worst exaggerator to the end")
  tab.click("All gale")
  tab.click("Lift the hood")
  tab
}

fn chairs_20_and_40(tab: BrowserTab) -> Text {
  seats = tab.texts(css("[aria-label=Customer] option"))
  "{seats[19]}, {seats[39]}"
}

test "the salon isn't put back without a yes" {
  refusal = each("Cancel", "escape")
  tab = open_rearranged()
  arranged = saved_salon(tab)
  tab.click("Put the salon back as it was")
  expect tab.is_visible("Put the salon back?") and saved_salon(tab) == arranged
  if refusal == "escape" { tab.press(refusal) } else { tab.click(refusal) }
  expect not tab.is_visible("Put the salon back?")
  expect chairs_20_and_40(tab) == "20. Vera, 40. Dame Hyperbola"
  tab.reload()
  tab.click("Salon")
  expect chairs_20_and_40(tab) == "20. Vera, 40. Dame Hyperbola"
  expect saved_salon(tab) == arranged and arranged.dryers.all(dryer => dryer.blast == :gale)
}

test "a yes puts back the seats, dials and hoods, and leaves the town and the story alone" {
  set_time_limit(120s)
  tab = open_rearranged()
  wait(8s)
  tab.click("Pause")
  town = json.encode(full_town())
  tab.store(:local, "town", town)
  tab.click("Gossip")
  (chair, history) = (progress(tab), tab.texts(css(".history li")))
  expect history.size > 1
  tab.click("Salon")
  tab.click("Put the salon back as it was")
  tab.click("Put it back")
  expect chairs_20_and_40(tab) == "20. Dame Hyperbola, 40. Vera"
  expect saved_salon(tab) == Salon() and tab.stored(:local, "town") == town
  tab.click("Gossip")
  wait(2s)
  expect progress(tab) == chair and tab.texts(css(".history li")) == history
}

test "whoever is in chair 1 gets it right, whatever her dryer and her hood" {
  first_hand = "Sees the news first hand, and gets it right."
  tab = open_salon()
  expect card(tab, "1. Mrs Pring") == first_hand
  for button in ["Gale", "Lift the hood"] {
    tab.click(button)
    expect card(tab, "1. Mrs Pring") == first_hand
  }

  swap_seats(tab, "1. Mrs Pring", "2. Dot")
  expect card(tab, "1. Dot") == first_hand
  tab.click("Lower the hood")
  expect card(tab, "1. Dot") == first_hand
  expect card(tab, "2. Mrs Pring") == "Changes 26 stories in 100."
}

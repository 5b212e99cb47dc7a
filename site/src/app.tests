import test_tabs { css, role, wait }
import ./art/floor_plan { FloorPlan }
import ./saves { ghosts, town_with_ghosts }
import ./visits {
  bear_brown, boats, click_at, click_on, coat_teal, goats, granted, has_ink, has_ink_on, is_inside,
  on_screen, open_on_phone, open_salon, opening_blame, progress, street, surtitle_red, tag_blue,
  take_up, tap_on, tell, wait_for_last_chair,
}

with test_tabs

test "the mayor's coat becomes a bear with nine boats" {
  tab = open_salon()
  expect tab.is_visible(role(:img, "Heard Under the Dryers"))
  expect tab.texts(css(".said")) == ["The mayor has bought a coat."]
  wait_for_last_chair(tab)
  expect tab.texts(css(".said"))[0] == "The bear has bought nine boats."
  expect tab.texts(css(".blame")) == opening_blame
}

test "the README's example runs as it's shown" {
  set_time_limit(120s)
  tab = open_salon()
  for button in ["Wishes", "Try Vera’s wish", "Tell it"] { tab.click(button) }
  wait(22s)
  expect tab.is_visible("Stop")
  wait(2s)
  expect tab.texts(css("#note")) == ["A miss: {boats}"]
  expect tab.texts(css(".blame"))[0] == "Yuki misheard “goats” as “boats”"
  tab.click("Salon")
  tab.type("Customer", "35. Yuki")
  tab.click("Lift the hood")
  tell(tab)
  expect granted(tab) == "1 of 12" and street(tab) == [goats, boats]
  tab.click(goats)
  expect tab.texts(css("#truth")) == ["The dull truth: The mayor has bought a coat."]
}

test "Pause holds the story, and Hurry speeds it up" {
  tab = open_salon()
  tab.click("Pause")
  wait(8s)
  expect progress(tab) == "Chair 1, trip 1"
  tab.click("Play")
  wait(4s)
  expect progress(tab) == "Chair 2, trip 1"
  tab.click("Hurry")
  wait(4500ms)
  expect tab.texts(css(".blame")) == opening_blame
}

test "what the last chair hears turns up in the street, and is talked about" {
  set_time_limit(120s)
  tab = open_salon()
  tab.click("Town")
  expect tab.has_text(css(".panel"), "Nothing has come true yet.")
  expect not has_ink(tab, 620, 840, 16, bear_brown)
  wait(31s)
  expect tab.texts(css(".happenings .said")) == ["The bear has bought nine boats."]
  expect has_ink(tab, 620, 840, 16, bear_brown)
  tab.click("Gossip")
  expect tab.texts(css(".blame")) == ["Mrs Pring saw it through the window"] + opening_blame
}

test "sound is off until it's asked for, and the show goes on with it" {
  tab = open_salon()
  expect tab.attribute("Sound", "aria-pressed") == "false"
  tab.click("Sound")
  wait_for_last_chair(tab)
  expect tab.attribute("Sound", "aria-pressed") == "true"
}

test "on a phone, a tapped customer's card rises into view" {
  tab = open_salon()
  tab.resize(390, 800)
  wait(1s)
  tap_on(tab, :face, 2)
  expect tab.value("Customer") == "dot"
  expect tab.bounding_box(css("#odds")).y < 780
}

test "random prodding doesn't break the page" {
  set_time_limit(120s)
  open_salon().run_random_steps(60)
}

test "when Dot mishears, the coat leaves the bubble, and she's tagged with the word in red" {
  set_time_limit(120s)
  tab = open_salon()
  wait(2s)
  expect has_ink(tab, 210, 430, 14, coat_teal)
  expect not has_ink(tab, 1090, 77, 14, surtitle_red) and not has_ink_on(tab, :tag, 2, 4, tag_blue)
  wait(2500ms)
  expect not has_ink(tab, 272, 430, 14, coat_teal)
  expect has_ink(tab, 1090, 77, 14, surtitle_red) and has_ink_on(tab, :tag, 2, 4, tag_blue)
}

test "each happening is drawn on the plot that traces it" {
  set_time_limit(120s)
  tab = open_salon()
  tab.click("Salon")
  tab.click("All hoods up")
  tab.click("Gossip")
  wait_for_last_chair(tab)
  tab.type("Who", "bear")
  tab.click("Mention it")
  wait(21s)
  expect has_ink(tab, 745, 810, 12, coat_teal) and not has_ink(tab, 1190, 810, 12, coat_teal)
  expect has_ink(tab, 1065, 810, 16, bear_brown)
  click_at(tab, 745, 810)
  expect tab.texts(css("h2")) == ["The mayor has bought a coat."]
  click_at(tab, 1065, 810)
  expect tab.texts(css("h2")) == ["The bear has washed a spoon."]
}

test "a newcomer gets the bear, and is then invited to try a wish, just once" {
  set_time_limit(120s)
  (plan, answer) = each((FloorPlan.stacked, "Try a wish"), (FloorPlan.horseshoe, "Not now"))
  tab = if plan == :stacked { open_on_phone() } else { open_salon() }
  tab.click("Hurry")
  wait_for_last_chair(tab)
  expect tab.texts(css(".blame")) == opening_blame and not tab.is_visible("Try a wish")
  wait(3s)
  expect is_inside(tab.bounding_box(css(".invitation")), on_screen(tab, plan.window()))
  tab.click(answer)
  expect tab.is_visible("Try Vera’s wish") == (answer == "Try a wish")
  if answer == "Try a wish" { expect tab.is_focused("Try Vera’s wish") }
  expect not tab.is_visible("Try a wish")
  tab.reload()
  tab.click("Hurry")
  wait_for_last_chair(tab)
  wait(3s)
  expect not tab.is_visible("Try a wish")
}

test "on a phone, the title hangs in the window once an old town is swept, with no invitation" {
  set_time_limit(120s)
  tab = open_on_phone()
  tab.store(:local, "town", town_with_ghosts())
  tab.reload()
  expect street(tab) == [ghosts] and not tab.is_visible(css(".welcome"))
  tab.click("Sweep the street")
  tab.click("Sweep it")
  expect tab.name_of(css(".welcome canvas")) == "Heard Under the Dryers"
  expect is_inside(tab.bounding_box(css(".welcome")), on_screen(tab, FloorPlan.stacked.window()))
  expect tab.is_visible(css(".welcome")) and not tab.is_visible("Try a wish")
}

test "random prodding doesn't break a wish" {
  set_time_limit(240s)
  head_start = each(0s, 3s, 6s)
  tab = open_salon()
  take_up(tab, "Vera")
  click_on(tab, :hood, 35)
  tab.click("Hurry")
  if head_start > 0s { tab.click("Tell it") }
  wait(head_start)
  tab.run_random_steps(30)
}

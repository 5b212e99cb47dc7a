import test_tabs { BrowserTab, becomes_true, css, wait }
import ../art/floor_plan { FloorPlan }
import ../saves { ghosts, town_with_ghosts }
import ../visits {
  boats, card, click_on, coat_teal, gale_red, has_ink, has_ink_on, is_inside, moves_left, on_screen,
  open_on_phone, open_salon, opening_blame, progress, seats, street, surtitle_red, swap_seats,
  tag_blue, tag_wine, take_up, tap_on, tell, wait_for_last_chair,
}

with test_tabs

const too_many = "That would take more moves than this wish allows. Undo one, or start again."
const not_now = "No meddling while it's being told. Wait for chair 40, or press Stop."

test "a lent salon waits, with no bubble to shield a chair" {
  set_time_limit(120s)
  tab = open_salon()
  wait(2s)
  expect has_ink(tab, 210, 430, 14, coat_teal)
  take_up(tab, "Vera")
  wait(30s)
  expect tab.texts(css("#wished")) == ["The bear has bought nine goats."]
  expect not has_ink(tab, 210, 430, 14, coat_teal) and street(tab).is_empty()
  click_on(tab, :hood, 5)
  expect moves_left(tab) == "0 of 1 move left"
}

test "a dial costs one move wherever it's turned to, and none once it's back" {
  set_time_limit(120s)
  tab = open_salon()
  take_up(tab, "Vera")
  click_on(tab, :face, 35)
  for (blast, left) in [("Gale", 0), ("Purr", 0), ("Roar", 1)] {
    click_on(tab, :dial, 35)
    expect tab.attribute(blast, "aria-pressed") == "true"
    expect moves_left(tab) == "{left} of 1 move left"
  }
}

test "a swap that's over the allowance is refused, but one that undoes another isn't" {
  set_time_limit(120s)
  tab = open_salon()
  take_up(tab, "Mabel")
  swap_seats(tab, "2. Dot", "3. The Major")
  swap_seats(tab, "3. Dot", "4. Dr Okafor")
  expect moves_left(tab) == "0 of 2 moves left" and not tab.is_visible(too_many)
  swap_seats(tab, "5. Fifi", "6. Beryl")
  expect tab.is_visible(too_many) and seats(tab)[4] == "5. Fifi"
  swap_seats(tab, "3. Dr Okafor", "4. Dot")
  expect moves_left(tab) == "1 of 2 moves left"
  for name in ["purr", "roar", "gale", "hoods up", "hoods down"] {
    expect tab.is_disabled("All {name}")
  }

  expect tab.is_disabled("Put the salon back as it was")
  tab.click("Start again")
  expect moves_left(tab) == "2 of 2 moves left" and seats(tab)[1] == "2. Dot"
  expect tab.stored(:local, "salon") is none
}

test "meddling is refused during a trip, and one that's stopped or dropped never comes true" {
  set_time_limit(120s)
  tab = open_salon()
  swap_seats(tab, "1. Mrs Pring", "2. Dot")
  tab.click("All hoods up")
  take_up(tab, "Vera")
  click_on(tab, :hood, 35)
  tab.click("Tell it")
  tab.click("Gossip")
  wait(7s)
  tab.set_frame_rate(10)
  while progress(tab) != "Chair 10, trip 1" { wait(100ms) }
  tab.click("Pause")
  tab.set_frame_rate(2)
  click_on(tab, :hood, 35)
  expect tab.is_visible(not_now) and becomes_true(10s, () => not tab.is_visible(not_now))
  tab.click("Salon")
  tab.type("Customer", "35. Yuki")
  tab.press_in("Lower the hood", "enter")
  expect tab.is_visible(not_now) and tab.is_disabled("Start again")
  tab.click("Stop")
  wait(30s)
  expect tab.is_visible("Lower the hood") and street(tab).is_empty()

  tab.click("Tell it")
  tab.click("Gossip")
  wait(10s)
  expect progress(tab) != "Chair 1, trip 1"
  tab.click("Mention it")
  wait_for_last_chair(tab)
  expect tab.texts(css(".blame")) == ["Dot told the dull truth"] and not tab.is_visible("Leave")
  expect street(tab) == ["The cook has washed a spoon."]
}

test "however an attempt ends, the visitor's salon comes back with another tab's changes" {
  set_time_limit(180s)
  ending = each("Leave", "a reload", "Mention it", "Get them talking")
  first = open_salon()
  first.store(:local, "town", town_with_ghosts())
  first.click("Salon")
  first.click("Worst exaggerator to the end")
  first.click("All gale")
  take_up(first, "Mabel")
  click_on(first, :hood, 9)
  second = open_salon()
  expect seats(second)[39] == "40. Dame Hyperbola"
  second.type("Customer", "7. Mr Singh")
  second.click("Lift the hood")
  own = second.stored(:local, "salon")
  expect seats(first)[19] == "20. Dame Hyperbola" and moves_left(first) == "1 of 2 moves left"
  first.type("Customer", "7. Mr Singh")
  expect first.is_visible("Lift the hood") and first.attribute("Purr", "aria-pressed") == "true"

  if ending == "Mention it" { first.click("Gossip") }
  if ending == "Get them talking" {
    first.click("Town")
    first.click(ghosts)
  }

  if ending == "a reload" { first.reload() } else { first.click(ending) }
  expect seats(first)[39] == "40. Dame Hyperbola" and not first.is_visible("Tell it")
  first.type("Customer", "7. Mr Singh")
  expect first.is_visible("Lower the hood") and first.attribute("Gale", "aria-pressed") == "true"
  first.type("Customer", "9. Zaza")
  expect first.is_visible("Lift the hood") and first.stored(:local, "salon") == own
}

test "after Leave, a fresh truth starts, even from the middle of a parade" {
  set_time_limit(120s)
  tab = open_salon()
  take_up(tab, "Vera")
  tell(tab)
  tab.click("Leave")
  tab.click("Gossip")
  expect tab.texts(css(".blame")) == ["Mrs Pring told the dull truth"]
  expect becomes_true(5s, () => progress(tab) != "Chair 1, trip 1")
}

fn has_tag(tab: BrowserTab, chair: Int) -> Bool {
  [tag_blue, tag_wine].any(ink => has_ink_on(tab, :tag, chair, 4, ink))
}

test "a miss comes true once, and is marked, and leaves its tags and tellers to study" {
  set_time_limit(180s)
  tab = open_salon()
  take_up(tab, "Vera")
  tell(tab)
  wait(60s)
  expect tab.texts(css("#note")) == ["A miss: {boats}"]
    and tab.texts(css("#note mark")) == ["boats"]
  expect has_ink(tab, 1150, 77, 14, surtitle_red)
  expect tab.texts(css(".blame")) == opening_blame and street(tab) == [boats]
  expect [2, 3, 12, 20, 22, 24, 35].all(chair => has_tag(tab, chair)) and not has_tag(tab, 36)

  tab.click("Wishes")
  tab.click("Hurry")
  tell(tab)
  expect tab.texts(css(".blame")) == opening_blame
  tab.reload()
  take_up(tab, "Vera")
  tell(tab)
  expect tab.texts(css(".blame")) == opening_blame and street(tab) == [boats, boats, boats]
}

test "a miss marks every word that differs, and names any that's missing" {
  set_time_limit(120s)
  tab = open_salon()
  tab.click("Hurry")
  take_up(tab, "Vera")
  tab.click("Salon")
  tab.click("Worst exaggerator to the end")
  tell(tab)
  expect tab.texts(css("#note")) == ["A miss: The bear has bought forty boats."]
  expect tab.texts(css("#note mark")) == ["forty", "boats"]
  tab.click("Wishes")
  wait(3s)
  expect tab.texts(css("#moves-used li")) == ["Swap Dame Hyperbola with Vera."] and has_tag(tab, 40)
  take_up(tab, "Granny Pearl")
  tell(tab)
  expect tab.texts(css("#note")) == ["A miss: The wig has squashed a speedy house. Missing: big"]
  expect tab.texts(css("#note mark")) == ["wig", "speedy", "big"]
}

test "in a wish, a card and a badge give the quietest dryer for a slip, and go with the customer" {
  set_time_limit(120s)
  tab = open_salon()
  take_up(tab, "Vera")
  expect card(tab, "2. Dot") == "Slips at purr or louder."
  expect card(tab, "35. Yuki") == "Slips at roar or louder."
  expect card(tab, "38. Miss Dash") == "Slips at gale."
  expect card(tab, "34. Hattie") == "Won't slip in this wish."
  for chair in [38, 34] {
    if chair == 34 { swap_seats(tab, "38. Miss Dash", "34. Hattie") }
    expect card(tab, "{chair}. Miss Dash") == "Slips at gale."
    tab.click("Wishes")
    wait(1s)
    for other in [38, 34] {
      expect has_ink_on(tab, :badge, other, 12, gale_red) == (other == chair)
    }
  }

  tab.click("Leave")
  expect card(tab, "2. Dot") == "Changes 34 stories in 100."
}

test "a hint is free, and names a move that's still to be made" {
  set_time_limit(120s)
  tab = open_salon()
  take_up(tab, "Mr Singh")
  tab.click("Hint")
  expect tab.texts(css("#note"))
    == ["One move of a solution: Turn Aunt Maud’s dryer (chair 8) to gale."]
  expect moves_left(tab) == "2 of 2 moves left" and card(tab, "8. Aunt Maud") == "Slips at gale."
  tab.click("Gale")
  tab.click("Hint")
  expect tab.texts(css("#note"))
    == ["One move of a solution: Lift Maestro Boris’s hood (chair 27)."]
}

test "a hint stays through meddling and starting again, until the wish is told" {
  set_time_limit(120s)
  mauds: List<Text> = ["One move of a solution: Turn Aunt Maud’s dryer (chair 8) to gale."]
  tab = open_salon()
  take_up(tab, "Mr Singh")
  tab.click("Hint")
  expect tab.texts(css("#note")) == mauds
  click_on(tab, :hood, 27)
  expect tab.texts(css("#note")) == mauds and moves_left(tab) == "1 of 2 moves left"
  tab.click("Start again")
  expect tab.texts(css("#note")) == mauds and moves_left(tab) == "2 of 2 moves left"

  // Another hint comes between, to show that hers is given afresh once there's none left to give.
  click_on(tab, :dial, 8)
  tab.click("Hint")
  expect tab.texts(css("#note")) != mauds
  click_on(tab, :hood, 27)
  tab.click("Hint")
  expect tab.texts(css("#note")) == mauds and moves_left(tab) == "0 of 2 moves left"
  tab.click("Tell it")
  expect tab.texts(css("#note")) == ["It's on its way to chair 40…"] and tab.is_disabled("Hint")
}

test "taking up a wish, telling it and stopping it each end a pause" {
  set_time_limit(120s)
  waiting = "Nothing is going round. The salon is waiting for you to press “Tell it”."
  tab = open_salon()
  for button in ["Try Vera’s wish", "Tell it", "Stop"] {
    tab.click("Pause")
    expect tab.is_visible("Play")
    tab.click("Wishes")
    tab.click(button)
    tab.click("Gossip")
    expect tab.is_visible("Pause") and tab.is_visible(waiting) == (button != "Tell it")
  }
}

test "however many refusals there are, they stay in the window and off the chairs" {
  set_time_limit(120s)
  plan = each(FloorPlan.horseshoe, :stacked)
  tab = if plan == :stacked { open_on_phone() } else { open_salon() }
  take_up(tab, "Vera")
  for chair in 35..=40 { tap_on(tab, :hood, chair) }
  wait(1s)
  expect tab.is_visible(too_many)
  expect is_inside(tab.bounding_box(css(".toasts")), on_screen(tab, plan.window()))
}

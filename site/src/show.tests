import json
import test_tabs { BrowserTab, css, wait }
import ./rules/salon { Dryer }
import ./saves { ghosts, old_salon, saved_text, town_with_ghosts }
import ./visits {
  boats, click_on, granted, open_salon, opening_blame, point_to, progress, seats, street,
  wait_for_last_chair,
}

with test_tabs

const spoon = "The cook has washed a spoon."

// The first story has only just come true, and its parade is still to come.
fn open_paused_at_last_chair() -> BrowserTab {
  tab = open_salon()
  tab.click("Hurry")
  wait_for_last_chair(tab)
  tab.click("Pause")
  tab
}

test "the seats, the town and its history outlast a reload" {
  tab = open_paused_at_last_chair()
  tab.click("Salon")
  tab.click("Worst exaggerator to the end")
  tab.reload()
  expect street(tab) == [boats]
  tab.click(boats)
  expect tab.texts(css(".blame")) == opening_blame
  tab.click("Salon")
  expect tab.is_disabled("Worst exaggerator to the end")
}

test "a salon and a town from an earlier version load as they were" {
  dryers = List.filled(39, Dryer { blast: :purr }) + [Dryer { blast: :gale, is_lifted: true }]
  tab = open_salon()
  tab.store(:local, "salon", old_salon(Customer.all.reversed(), dryers))
  tab.store(:local, "town", town_with_ghosts())
  tab.reload()
  expect street(tab) == [ghosts]
  tab.click(ghosts)
  blame = tab.texts(css(".blame"))
  expect blame.size == 16 and blame[0] == "Amelia exaggerated “fancy” to “golden”"
  expect tab.texts(css("#truth")) == ["The dull truth: The bone has found a ghost."]
  expect seats(tab) == List.filled_by(40, chair => "{chair + 1}. {Customer.all[39 - chair].title}")
  tab.type("Customer", "39. Dot")
  expect tab.attribute("Purr", "aria-pressed") == "true" and tab.is_visible("Lift the hood")
  tab.type("Customer", "40. Mrs Pring")
  expect tab.attribute("Gale", "aria-pressed") == "true" and tab.is_visible("Lower the hood")
  expect granted(tab) == "0 of 12"
}

test "a saved history with a leap in it isn't believed" {
  tab = open_paused_at_last_chair()
  tab.store(:local, "town", saved_text(tab, "town").replace("goat", "whale"))
  tab.reload()
  expect street(tab).is_empty()
}

test "the street is swept only after asking, and stays swept" {
  tab = open_paused_at_last_chair()
  tab.click("Town")
  tab.click("Sweep the street")
  tab.click("Cancel")
  expect street(tab) == [boats]
  tab.click("Sweep the street")
  tab.click("Sweep it")
  wait(1s)
  expect street(tab).is_empty()
  tab.reload()
  expect street(tab).is_empty()
}

test "two tabs that gossip at once share a salon, and fill the same town" {
  (first, second) = (open_salon(), open_salon())
  first.click("Salon")
  first.click("All hoods up")
  second.click("Mention it")
  wait(15s)
  expect street(first).sorted() == ["The cook has washed a spoon.", "The mayor has bought a coat."]
  expect street(second) == street(first)
}

test "things still come true when there's no room to save them" {
  tab = open_salon()
  tab.set_storage_full(true)
  tab.click("Salon")
  tab.click("All hoods up")
  tab.click("Hurry")
  wait(10s)
  expect street(tab) == ["The mayor has bought a coat.", "The mayor has bought a coat."]
}

test "a saved salon with somebody in two chairs isn't believed" {
  tab = open_salon()
  tab.click("Salon")
  tab.click("Worst exaggerator to the end")
  tab.store(:local, "salon", saved_text(tab, "salon").replace("vera", "dot"))
  tab.reload()
  expect seats(tab).last() == "40. Vera"
}

fn mention_under_lifted_hoods(tab: BrowserTab) {
  tab.click("Salon")
  tab.click("All hoods up")
  tab.click("Gossip")
  tab.click("Mention it")
}

test "a story joins a town that another tab has only just saved, and still gets its parade" {
  tab = open_paused_at_last_chair()
  town_with_bear = saved_text(tab, "town")
  tab.store(:local, "town", none)
  expect street(tab).is_empty()
  tab.click("Hurry")
  mention_under_lifted_hoods(tab)
  tab.store(:local, "town", town_with_bear, is_heard: false)
  wait(15s)
  expect progress(tab) == "Chair 40, trip 1"
  expect street(tab) == [spoon, boats]
  tab.reload()
  expect street(tab) == [spoon, boats]
}

test "a story doesn't bring back what another tab has only just swept away" {
  tab = open_paused_at_last_chair()
  mention_under_lifted_hoods(tab)
  tab.store(:local, "town", none, is_heard: false)
  wait_for_last_chair(tab)
  expect street(tab) == [spoon]
  tab.reload()
  expect street(tab) == [spoon]
}

test "a parade ends if another tab sweeps the street" {
  (first, second) = (open_paused_at_last_chair(), open_salon())
  expect progress(first) == "Chair 40, trip 1" and street(second) == [boats]
  second.click("Sweep the street")
  second.click("Sweep it")
  expect progress(first) == "Chair 1, trip 2" and street(first).is_empty()
}

test "what couldn't be saved stays in town, and is saved with the next arrival once there's room" {
  tab = open_salon()
  tab.set_storage_full(true)
  tab.click("Hurry")
  wait_for_last_chair(tab)
  tab.set_storage_full(false)
  mention_under_lifted_hoods(tab)
  wait_for_last_chair(tab)
  expect street(tab) == [spoon, boats]
  tab.reload()
  expect street(tab) == [spoon, boats]
}

test "lifting a hood keeps a swap of seats that this tab never heard about" {
  tab = open_salon()
  var elsewhere = Salon()
  elsewhere.swap(1, 39)
  tab.store(:local, "salon", json.encode(elsewhere), is_heard: false)
  tab.click("Salon")
  tab.click("Lift the hood")
  tab.reload()
  tab.click("Salon")
  expect tab.is_visible("Lower the hood")
  expect seats(tab).last() == "40. Dot"
}

// The salon that's saved once this tab has meddled with one that another tab saved.
fn saved_after_meddling(tab: BrowserTab, meddling: Str, is_heard: Bool = true) -> Text? {
  tab.store(:local, "salon", none)
  tab.click("Salon")
  var elsewhere = Salon()
  elsewhere.swap(1, 39)
  elsewhere.set_lifted(30, true)
  elsewhere.set_blast(31, :gale)
  tab.store(:local, "salon", json.encode(elsewhere), is_heard: is_heard)
  match meddling {
    "a hood" => click_on(tab, :hood, 3)
    "a dial" => click_on(tab, :dial, 3)
    "a drag" => {
      point_to(tab, :face, 3)
      tab.pointer_down()
      point_to(tab, :face, 2)
      tab.pointer_up()
    }
    else => tab.click(meddling)
  }

  if meddling == "Put the salon back as it was" { tab.click("Put it back") }
  saved = tab.stored(:local, "salon")
  expect saved != json.encode(elsewhere)
  saved
}

test "any meddling leaves the same salon, whether or not the tab had heard of another's" {
  set_time_limit(180s)
  meddling = each(
    "a hood",
    "a dial",
    "a drag",
    "Gale",
    "Lift the hood",
    "Swap seats",
    "Worst exaggerator to the end",
    "All purr",
    "All hoods up",
    "All hoods down",
    "Put the salon back as it was",
  )
  tab = open_salon()
  expect saved_after_meddling(tab, meddling, is_heard: false) == saved_after_meddling(tab, meddling)
}

import json
import test_tabs { BrowserTab, TestColor, becomes_true, css, wait }
import ../reading { is_painted, open_for_reading }
import ../visits {
  accused, click_on, coat_teal, full_town, has_ink, has_ink_on, open_on_phone, open_salon, progress,
  surtitle_red, tag_blue, take_up, tell, wait_for_last_chair, zoom,
}

with test_tabs

test "the bubble stays with its chair when whoever is speaking is moved to the end" {
  set_time_limit(120s)
  tab = open_salon()
  tab.click("Salon")
  tab.type("Customer", "1. Mrs Pring")
  tab.click("Swap seats")
  wait(2s)
  expect has_ink(tab, 210, 430, 14, coat_teal) and not has_ink(tab, 1516, 430, 14, coat_teal)
}

// A row of pixels across Dame Hyperbola's tag, if she's moved to the end at this point in the
// story.
fn last_tag_if_moved_at(chair: Str) -> List<TestColor> {
  tab = open_salon()
  expect becomes_true(30s, () => progress(tab) == "{chair}, trip 1")
  tab.click("Salon")
  tab.click("Worst exaggerator to the end")
  tab.click("Gossip")
  wait_for_last_chair(tab)
  wait(3s)
  expect tab.texts(css("mark"))[0] == "forty"
  scale = zoom(tab)
  row = List.filled_by(
    20,
    i => tab.color_at(css("#salon"), (1500 + 4 * F64(i)) * scale, 270 * scale),
  )
  for key in ["salon", "town"] { tab.store(:local, key, none) }
  tab.close()
  row
}

test "someone who is moved on, and changes the story again, is tagged with her new word" {
  set_time_limit(120s)
  expect last_tag_if_moved_at("Chair 22") == last_tag_if_moved_at("Chair 1")
}

test "on a phone, a trace doesn't end with the bubble on top of what's being traced" {
  set_time_limit(120s)
  tab = open_on_phone()
  tab.store(:local, "town", json.encode(full_town()))
  tab.click("Town")
  tab.click("The ghost has bought two coats.")
  wait(1s)
  expect has_ink(tab, 660, 520, 14, coat_teal)
  wait(3s)
  expect accused(tab) == "Mrs Pring told the dull truth"
  expect has_ink(tab, 660, 520, 14, coat_teal)
}

test "a page that's paused as the story reaches Dot has the goat in all three places" {
  set_time_limit(120s)
  tab = open_salon()
  wait(2500ms)
  tab.set_frame_rate(20)
  while progress(tab) != "Chair 2, trip 1" { wait(50ms) }
  tab.click("Pause")

  // The last word is red only if it's "goat".
  expect has_ink(tab, 1090, 77, 14, surtitle_red)
  wait(1s)
  expect has_ink(tab, 1090, 77, 14, surtitle_red) and has_ink_on(tab, :tag, 2, 4, tag_blue)
  expect not has_ink(tab, 272, 430, 14, coat_teal)
  expect tab.texts(css(".said"))[0] == "The mayor has bought a goat."

  // Nor does the coat come back when the show goes on.
  tab.click("Play")
  wait(50ms)
  expect not has_ink(tab, 272, 430, 14, coat_teal)
}

fn has_byline(tab: BrowserTab, text: Text) -> Bool {
  is_painted(tab, :byline(text), Point { x: 800, y: 40 })
}

test "the line above the surtitle follows a newcomer's story round to its second trip" {
  set_time_limit(120s)
  tab = open_for_reading()
  wait(1s)
  expect has_byline(tab, "Mrs Pring happens to mention") and not has_byline(tab, "Dot hears")
  wait(3s)
  expect progress(tab) == "Chair 2, trip 1" and has_byline(tab, "Dot hears")
  wait_for_last_chair(tab)
  wait(3s)
  expect has_byline(tab, "And sure enough...")
  wait(5s)
  expect progress(tab) == "Chair 1, trip 2"
  expect has_byline(tab, "Mrs Pring saw it all and starts talking")
}

test "in a wish, the line above the surtitle waits for the trip, and then gives its verdict" {
  set_time_limit(120s)
  tab = open_for_reading()
  tab.click("Hurry")
  take_up(tab, "Vera")
  wait(1s)
  expect has_byline(tab, "The dull truth is waiting to be told")
  for is_lifted in [false, true] {
    if is_lifted { click_on(tab, :hood, 35) }
    tell(tab)
    wait(3s)
    expect has_byline(tab, "Not what Vera wished for") == not is_lifted
    expect has_byline(tab, "Just what Vera wished for!") == is_lifted
  }
}

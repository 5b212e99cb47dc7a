import test_tabs { BrowserTab, css, wait }
import ./visits { open_salon, opening_blame, wait_for_last_chair }

with test_tabs

const bear = "The bear has bought nine boats."

fn open_with_bear() -> BrowserTab {
  tab = open_salon()
  tab.click("Hurry")
  wait_for_last_chair(tab)
  tab.click("Pause")
  tab
}

fn street(tab: BrowserTab) -> List<Text> {
  tab.click("Town")
  tab.texts(css(".happenings li"))
}

test "the seats, the town and its history outlast a reload" {
  tab = open_with_bear()
  tab.click("Salon")
  tab.click("Worst exaggerator to the end")
  tab.reload()
  expect street(tab) == [bear]
  tab.click(bear)
  expect tab.texts(css(".blame")) == opening_blame
  tab.click("Salon")
  expect tab.is_disabled("Worst exaggerator to the end")
}

test "a saved history with a leap in it isn't believed" {
  tab = open_with_bear()
  saved = tab.stored(:local, "town") else panic("the town wasn't saved")
  tab.store(:local, "town", saved.replace("goat", "whale"))
  tab.reload()
  expect street(tab).is_empty()
}

test "the street is swept only after asking, and stays swept" {
  tab = open_with_bear()
  tab.click("Town")
  tab.click("Sweep the street")
  tab.click("Cancel")
  expect street(tab) == [bear]
  tab.click("Sweep the street")
  tab.click("Sweep it")
  wait(1s)
  expect street(tab).is_empty()
  tab.reload()
  expect street(tab).is_empty()
}

test "two tabs that gossip at once share a salon, and fill the same town" {
  (first, second) = (open_salon(), open_salon())
  first.click("Salon")
  first.click("All hoods up")
  second.click("Mention it")
  wait(15s)
  expect street(first).sorted() == ["The cook has washed a spoon.", "The mayor has bought a coat."]
  expect street(second) == street(first)
}

test "things still come true when there's no room to save them" {
  tab = open_salon()
  tab.set_storage_full(true)
  tab.click("Salon")
  tab.click("All hoods up")
  tab.click("Hurry")
  wait(10s)
  expect street(tab) == ["The mayor has bought a coat.", "The mayor has bought a coat."]
}

test "a saved salon with somebody in two chairs isn't believed" {
  tab = open_salon()
  tab.click("Salon")
  tab.click("Worst exaggerator to the end")
  saved = tab.stored(:local, "salon") else panic("the salon wasn't saved")
  tab.store(:local, "salon", saved.replace("vera", "dot"))
  tab.reload()
  tab.click("Salon")
  expect tab.texts(css("[aria-label=Customer] option")).last() == "40. Vera"
}

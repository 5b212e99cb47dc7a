import test_tabs { css, wait }
import ../visits { open_salon, progress, wait_for_last_chair }

with test_tabs

test "a visitor's own dull truth starts from the first chair, even if the show was paused" {
  tab = open_salon()
  wait(6s)
  tab.click("Pause")
  tab.type("Who", "nun")
  tab.click("Town")
  tab.click("Gossip")
  tab.type("Did what", "phoned")
  tab.type("To what", "moose")
  tab.click("Mention it")
  tab.click("Mention it")
  expect tab.texts(css(".said")) == ["The nun has phoned a moose."]
  expect progress(tab) == "Chair 1, trip 1"
  wait(4s)
  expect progress(tab) != "Chair 1, trip 1"
}

test "changing the subject can't stop what the last chair has already heard" {
  tab = open_salon()
  wait_for_last_chair(tab)
  tab.click("Mention it")
  tab.click("Town")
  expect tab.texts(css(".happenings .said")) == ["The bear has bought nine boats."]
}

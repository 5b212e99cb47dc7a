import test_tabs { css, role, wait }
import ./visits { open_salon, opening_blame, progress, wait_for_last_chair }

with test_tabs

test "the mayor's coat becomes a bear with nine boats" {
  tab = open_salon()
  expect tab.is_visible(role(:img, "Heard Under the Dryers"))
  expect tab.texts(css(".said")) == ["The mayor has bought a coat."]
  wait_for_last_chair(tab)
  expect tab.texts(css(".said"))[0] == "The bear has bought nine boats."
  expect tab.texts(css(".blame")) == opening_blame
}

test "Pause holds the story, and Hurry speeds it up" {
  tab = open_salon()
  tab.click("Pause")
  wait(8s)
  expect progress(tab) == "Chair 1, trip 1"
  tab.click("Play")
  wait(4s)
  expect progress(tab) == "Chair 2, trip 1"
  tab.click("Hurry")
  wait(4500ms)
  expect tab.texts(css(".blame")) == opening_blame
}

// Steps and questions that the page tests share.
import test_tabs { BrowserTab, becomes_true, css, open_tab }

pub fn open_salon() -> BrowserTab {
  tab = open_tab("/")
  tab.set_frame_rate(2)
  tab
}

pub fn progress(tab: BrowserTab) -> Text { tab.texts(css("#progress")).join("") }

pub fn wait_for_last_chair(tab: BrowserTab) {
  expect becomes_true(90s, () => progress(tab).starts_with("Chair 40,"))
}

// Who does what on the first trip, if the salon is left alone.
pub const opening_blame: List<Text> = [
  "Yuki misheard “goats” as “boats”",
  "Bunty misheard “mayor” as “bear”",
  "Mrs Patel exaggerated “five” to “nine”",
  "Dame Hyperbola exaggerated “three” to “five”",
  "Gloria exaggerated “two” to “three”",
  "The Major exaggerated “one” to “two”",
  "Dot misheard “coat” as “goat”",
  "Mrs Pring told the dull truth",
]

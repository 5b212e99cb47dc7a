import test_tabs { BrowserTab, TestColor, css, wait }
import ../visits { click_at, click_on, gale_red, has_ink, open_salon, take_up, tell, zoom }

with test_tabs

fn has_banner(tab: BrowserTab, after: Duration) -> Bool {
  wait(after)
  has_ink(tab, 600, 300, 20, gale_red)
}

test "only a granted wish gets an ovation, which isn't hurried, but gives way to a trace" {
  set_time_limit(180s)
  tab = open_salon()
  tab.click("Sound")
  tab.click("Hurry")
  take_up(tab, "Vera")
  tell(tab)
  expect not has_banner(tab, 2s)
  click_on(tab, :hood, 35)
  tell(tab)
  expect has_banner(tab, 2s) and has_banner(tab, 4s) and not has_banner(tab, 3s)
  tell(tab)
  expect has_banner(tab, 3s)
  click_at(tab, 620, 840)
  tab.click("Close")
  expect not has_banner(tab, 1s)
}

// A row of pixels across the window, whose own picture stands still.
fn row_at(tab: BrowserTab, y: F64) -> List<TestColor> {
  scale = zoom(tab)
  List.filled_by(80, i => tab.color_at(css("#salon"), (400 + 10 * F64(i)) * scale, y * scale))
}

test "for someone who prefers less motion, the banner and the roses hang still, and then go" {
  set_time_limit(120s)
  tab = open_salon()
  tab.set_reduced_motion(true)
  tab.click("Hurry")
  take_up(tab, "Vera")
  click_on(tab, :hood, 35)
  tell(tab)
  expect has_banner(tab, 2s)
  (banner, roses) = (row_at(tab, 300), row_at(tab, 600))
  expect has_banner(tab, 4s) and row_at(tab, 300) == banner and row_at(tab, 600) == roses
  expect not has_banner(tab, 3s) and row_at(tab, 600) != roses
}

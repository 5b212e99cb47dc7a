import test_tabs { BrowserTab, wait }
import ../visits { click_at, click_on, gale_red, has_ink, open_salon, take_up, tell }

with test_tabs

fn has_banner(tab: BrowserTab, after: Duration) -> Bool {
  wait(after)
  has_ink(tab, 600, 300, 20, gale_red)
}

test "only a granted wish gets an ovation, which isn't hurried, but gives way to a trace" {
  set_time_limit(180s)
  tab = open_salon()
  tab.click("Sound")
  tab.click("Hurry")
  take_up(tab, "Vera")
  tell(tab)
  expect not has_banner(tab, 2s)
  click_on(tab, :hood, 35)
  tell(tab)
  expect has_banner(tab, 2s) and has_banner(tab, 4s) and not has_banner(tab, 3s)
  tell(tab)
  expect has_banner(tab, 3s)
  click_at(tab, 620, 840)
  tab.click("Close")
  expect not has_banner(tab, 1s)
}

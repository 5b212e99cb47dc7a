import test_tabs { wait }
import ../visits { coat_teal, has_ink, open_salon }

with test_tabs

test "the bubble stays with its chair when whoever is speaking is moved to the end" {
  set_time_limit(120s)
  tab = open_salon()
  tab.click("Salon")
  tab.type("Customer", "1. Mrs Pring")
  tab.click("Swap seats")
  wait(2s)
  expect has_ink(tab, 210, 430, 14, coat_teal) and not has_ink(tab, 1516, 430, 14, coat_teal)
}

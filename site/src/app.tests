import test_tabs { open_tab, role }

with test_tabs

test "the page has its title" {
  expect open_tab("/").is_visible(role(:img, "Heard Under the Dryers"))
}

import test_tabs { open_tab }

with test_tabs

test "one vessel is chosen at a time" {
  tab = open_tab("/")
  expect tab.is_checked("Motorboat")
  tab.click("Trawler")
  expect tab.is_checked("Trawler") and not tab.is_checked("Motorboat")
}

import test_tabs { css }
import ../helpers { open_study }

with test_tabs

test "one vessel is chosen at a time" {
  tab = open_study()
  expect tab.is_checked("Motorboat")
  tab.click("Trawler")
  expect tab.is_checked("Trawler") and not tab.is_checked("Motorboat")
}

test "without daylight there's nothing to see but the lamps" {
  tab = open_study()
  expect tab.count(css(".sea .hull")) == 1
  tab.click("Daylight")
  expect tab.count(css(".sea .lamp")) == 2
  expect tab.count(css(".sea *:not(.world, .lamp, .lamp *)")) == 0
}

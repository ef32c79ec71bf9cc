import test_tabs { open_tab }
import ./helpers { answer, go_on, verdict }

with test_tabs

test "the drill goes on when the browser can't save" {
  tab = open_tab("/")
  tab.set_storage_full(true)
  answer(tab, "Trawler", 90)
  expect verdict(tab) == "Not that type"
  go_on(tab)
  expect tab.is_visible("Sighting 2 of 8")
}

test "random clicking breaks nothing" {
  set_time_limit(120s)
  open_tab("/").run_random_steps(80)
}

import test_tabs { css, open_tab }
import ../helpers { answer, answer_rightly, go_on }

with test_tabs

test "a watch of eight ends with its score, and the next starts from nothing" {
  tab = open_tab("/")
  answer(tab, "Pilot boat", 45)
  for _ in 0..7 {
    go_on(tab)
    answer_rightly(tab)
  }

  expect tab.count(css(".bells .right")) == 7 and tab.is_visible("End the watch")
  go_on(tab)
  expect tab.is_visible("Eight bells: 7 of 8 read right")
  expect tab.is_visible(
    "A pattern that you missed keeps coming back until you've read it right twice."
  )
  expect tab.count(css(".report li")) == 8
  expect tab.texts(css(".report li b"))[0] == "Ship on 130°"
  expect tab.texts(css(".report .wrong")) == ["You said a pilot boat on 045°"]
  go_on(tab)
  expect tab.is_visible("Sighting 1 of 8") and tab.count(css(".bells :is(.right, .wrong)")) == 0
}

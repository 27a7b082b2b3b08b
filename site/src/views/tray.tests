import test_tabs { css }
import ../page_helpers { open_passage }

with test_tabs

test "the wall picks out the letters that have the open passage, and an envelope opens its letter" {
  tab = open_passage("Thanks")
  expect tab.count(css(".wall .dimmed")) == 3
  tab.click(css(".wall :nth-child(4):not(.dimmed)"))
  expect tab.texts(css(".reader h2")) == ["Di Row 4"] and tab.count(css(".wall .dimmed")) == 0
}

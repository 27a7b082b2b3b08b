import test_tabs { css, open_tab }

with test_tabs

test "the page opens on the example, with an envelope for each member" {
  tab = open_tab("/")
  expect tab.texts(css(".headline")) == ["600 letters. Read 4."]
  expect tab.texts(css(".legend li")) == ["0 approved", "594 to approve", "6 to repair"]
  expect tab.count(css(".wall .is-waiting")) == 594 and tab.count(css(".wall .is-held")) == 6
}

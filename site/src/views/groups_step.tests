import test_tabs { css }
import ../page_helpers { go_to, open_with }
import ../rules/fixtures { club }

with test_tabs

test "each group shows its size and its passages, and opens one of its letters" {
  tab = open_with(club())
  go_to(tab, "Groups")
  expect tab.texts(css("th"))[2..] == ["Racks", "Thanks"]
  expect tab.texts(css("tbody td")).join("|")
    == "Bo sample|2|yes|no|Ada|1|no|no|Cy sample|1|yes|yes|Di|1|no|yes"
  expect tab.texts(css(".dot.lit")) == ["yes", "yes", "yes", "yes"]
  expect tab.count(css(`.bar [style*="100%"]`)) == 1 and tab.count(css(`.bar [style*="50%"]`)) == 3
  tab.click("Di")
  expect tab.texts(css(".prose")) == ["Dear Di,", "Thank you."]
}

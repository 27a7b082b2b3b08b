import test_tabs { css }
import ../page_helpers { open_with, saved }
import ../rules/fixtures { cells_of, first_table, printed_four }
import ./update_helpers { counts, listed, look }

with test_tabs

test "every kind of change has its count, even if that's none" {
  tab = open_with(printed_four())
  look(tab, first_table)
  expect tab.is_visible("Nothing would change.")
  expect tab.texts(css(".count")) == [
    "0 members join", "0 members leave", "0 removed members stay out", "0 columns are new",
    "0 columns are missing", "0 cells change", "1 edit is kept", "0 edits are overwritten",
    "0 letters lose approval",
  ]
}

test "the letters that lose approval say which were printed" {
  var mailing = printed_four()
  mailing.edit_member(1, cells_of("2,Beau,Bath,0"))
  mailing.admit([cells_of("5,Ed,Ely,0")])
  mailing.approve(0)
  tab = open_with(mailing)
  look(tab, ["No,Owed", "1,1", "2,1", "3,0", "4,0", "5,"])
  expect counts(tab) == [
    "2 columns are missing: Name, Town",
    "3 cells change",
    "3 letters lose approval (1 already printed)",
  ]
  expect listed(tab)
    == "Ada|1|Owed|0|1|Beau|2|Owed|0|1|Ed|5|Owed|0|(empty)|"
      + "Ada|1|Already printed|Beau|2|An earlier one was printed|Ed|5|Not printed"
  expect not tab.is_visible("Nothing would change.")
}

test "a long list opens and pages to its end, on a phone too, without applying anything" {
  set_time_limit(2m)
  tab = open_with(printed_four())
  tab.resize(360, 740)
  look(tab, ["No,Name"] + List.filled_by(30, at => "{at + 1},Member {at + 1}").map(it => it[..]))
  expect not listed(tab).contains("Member 5|")
  tab.click(css("summary", text: "26 members join"))
  expect listed(tab).starts_with("Member 5|5|5 · Member 5|Member 6|")
  tab.click(css("dialog [aria-label='Next page']"))
  expect listed(tab).starts_with("Member 30|30|30 · Member 30|")
  tab.press_in("No", "enter")
  expect not tab.overflows_horizontally(css("dialog")) and saved(tab) == printed_four()
}

test "each removed member is brought back by their own tick" {
  var mailing = printed_four()
  for _ in 0..2 { mailing.remove_member(0) }
  tab = open_with(mailing)
  look(tab, first_table)
  expect counts(tab) == ["2 removed members stay out", "1 edit is kept"]
  for row in [1, 2, 1] { tab.click("Bring back row {row}") }
  expect counts(tab) == ["1 member joins", "1 removed member stays out", "1 edit is kept"]
  tab.click("Apply")
  expect saved(tab).members.map(it => it.cells[1]) == ["Cy", "Di", "Bo"]
}

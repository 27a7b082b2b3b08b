// Six hundred made-up members of a rowing club, with a few of the flaws that real lists have.
import random
import ../rules/rosters { Roster }

const member_count = 600

const first_names = "Ada Amir Beatrix Callum Chidi Dafydd Edith Elif Farah Felix Grace Hamish Hana "
  + "Idris Ines Jonah Keiko Lars Leila Mabel Marek Nadia Niamh Oscar Priya Quentin Rosa Samir "
  + "Siobhán Tariq Thea Umar Vera Wilf Xin Yusuf Zoë"

const last_names = "Abbott Adeyemi Bianchi Blackwood Chaudhry Dunmore Eriksen Fairweather "
  + "Gallagher Haddad Holloway Iqbal Jessop Kowalski Lindqvist Marsh Mensah Nakamura O’Connell "
  + "Okafor Pemberton Quill Rahman Sandoval Thackeray Underhill Varga Whitlock Yardley"

const streets = "Mill Lane,Ferry Road,Osier Close,Weir View,Church Street,Heron Walk,Lock Row"
const towns = "Otterley,Otterley,Otterley,Nether Sedge,Wickham Ford,Reedham Cross"
const roles = "coaching,bar,boat repair,regatta"

const columns: List<Text> = [
  "First name", "Last name", "Street", "Town", "Membership", "Fee", "Boats", "Owed", "Years",
  "Helps with",
]

// Each is a row's number, a column and what that cell holds in place of the usual.
const oddities: List<(Int, Text, Text)> = [
  (41, "Street", ""),
  (88, "First name", ""),
  (133, "Boats", "two"),
  (207, "Years", "50"),
  (251, "Owed", "#REF!"),
  (319, "First name", ""),
  (362, "Town", ""),
  (420, "First name", ""),
  (474, "Years", "53"),
  (529, "Street", ""),
  (529, "Town", ""),
  (577, "Last name", ""),
]

pub fn roster() -> Roster {
  var dice = random.new(1887), rows = List<List<Text>>()
  for at in 0..member_count { rows.push(made_up_row(at, edit dice)) }
  for (number, column, cell) in oddities {
    rows[number - 1][columns.find(column) else panic("no such column")] = cell
  }

  Roster { columns, rows }
}

fn made_up_row(at: Int, edit dice: random.Rng) -> List<Text> {
  (membership, fee, years) = match dice.below(100) {
    0..=2 => ("Life", "", 25 + dice.below(20))
    3..=19 => ("Junior", "£60", 1 + dice.below(5))
    else => ("Adult", "£185", 1 + dice.below(22))
  }

  boats = match dice.below(100) {
    0..=2 => 2 + dice.below(2)
    3..=22 => 1
    else => 0
  }

  owed = if dice.below(100) < 7 { 5 + 5 * dice.below(9) } else { 0 }
  role = if dice.below(100) < 12 { nth(roles, ',', dice.below(4)) } else { "" }
  [
    // The two lists' lengths share no factor, so no full name comes up twice.
    nth(first_names, ' ', at * 7),
    nth(last_names, ' ', at * 11),
    "{1 + dice.below(90)} {nth(streets, ',', dice.below(7))}",
    nth(towns, ',', dice.below(6)),
    membership,
    fee,
    "{boats}",
    "£{owed}",
    "{years}",
    role,
  ]
}

fn nth(list: Str, separator: Ascii, at: Int) -> Text {
  items = list.split(separator).list()
  items[at % items.size]
}

// Short ways for tests to build passages, and to read letters.
import ./conditions { Condition, Rule, Test }
import ./letters { Letter, Passage, Run }
import ./mailings { Mailing }
import ./members { Stage }
import ./pile { letters_to_send }
import ./reviews { Review }
import ./rosters { Roster }
import ./templates { Blank, Template }

pub fn when(blank: Str, test: Test, value: Str = "") -> Condition {
  Condition { rules: [Rule { blank: Blank(blank), test, value }] }
}

pub fn passage(id: Int, source: Str, only: Condition = Condition {}) -> Passage {
  Passage { id, condition: only, template: Template(source) }
}

// A gap reads as "___", and a paragraph that's in doubt ends in that too.
pub fn lines_of(letter: Letter) -> List<Text> {
  letter.paragraphs.map(paragraph => {
    doubt = if paragraph.doubt is none { "" } else { "___" }
    paragraph.runs.map(text_of).join("") + doubt
  })
}

fn text_of(run: Run) -> Text {
  match run {
    :words(text) | :filled(text, _) => text
    :gap(_, _) => "___"
  }
}

// The first line names the columns, and cells are separated by commas.
pub fn mailing_of(passages: [Passage], lines: [Str]) -> Mailing {
  rows = lines.map(cells_of)
  var mailing = Mailing(passages)
  mailing.replace_table(rows[0], rows[1..])
  mailing
}

pub fn cells_of(line: Str) -> List<Text> { line.split(',').list().map(cell => "{cell}") }

pub fn roster_of(lines: [Str]) -> Roster {
  Roster { columns: cells_of(lines[0]), rows: lines[1..].map(cells_of) }
}

// Approves each letter that Proofread asks for.
pub fn approve_all(edit mailing: Mailing) {
  for at in Review(mailing).to_read { mailing.approve(at) }
}

pub fn stages(mailing: Mailing) -> List<Stage> { mailing.members.map(member => member.stage) }

// Small enough to work out by hand. Cy's and Bo's letters show everything, and the fifth row has
// no name.
pub fn club() -> Mailing {
  racks = passage(2, `You have {Boats: a rack / # racks}.`, only: when("Boats", :above, "0"))
  passages = [
    Passage { ..passage(1, `Dear {Name},`), title: "Greeting" },
    Passage { ..racks, title: "Racks" },
    Passage { ..passage(3, "Thank you.", only: when("Role", :filled)), title: "Thanks" },
  ]
  mailing_of(passages, ["Name,Boats,Role", "Ada,0,", "Bo,1,", "Cy,2,cox", "Di,0,coach", ",3,"])
}

pub fn approved_club() -> Mailing {
  var mailing = club()
  mailing.approve(1)
  mailing.approve(2)
  mailing
}

pub const first_table: List<Str> = [
  "No,Name,Town,Owed", "1,Ada,Ely,0", "2,Bo,Bath,0", "3,Cy,,0", "4,Di,Ely,0",
]

// Cy's Town has been repaired, and all four are approved and marked as printed.
pub fn printed_four() -> Mailing {
  owing = passage(2, `You owe {Owed}.`, only: when("Owed", :above, "0"))
  var mailing = mailing_of([passage(1, `Dear {Name} of {Town},`), owing], first_table)
  mailing.edit_member(2, cells_of("3,Cy,Wells,0"))
  approve_all(edit mailing)
  mailing.mark_printed(letters_to_send(mailing))
  mailing
}

pub const address_table: List<Str> = [
  "Name,Flat,Street,Village,Town",
  "Ada,Flat 2,1 Mill Lane,Sedge,Ely",
  "Bo,,2 Lock Row,,Bath",
  "Cy,,3 Weir View,Wickham,Wells",
  "Di,Flat 9,,,York",
]

// Here " / " stands for the end of a line.
pub fn addressed(address: Str = `{Name} / {Flat} / {Street} / {Village} / {Town}`) -> Mailing {
  mailing_of([passage(1, address.replace(" / ", "\n")), passage(2, `Dear {Name},`)], address_table)
}

// Ada's letter is printed, Bo's is approved, and Cy's waits.
pub const first_pages_save =
  `{"columns":["Name"],"members":[{"id":1,"cells":["Ada"],"stage":"printed"},`
    + `{"id":2,"cells":["Bo"],"stage":"approved"},{"id":3,"cells":["Cy"],"stage":"unapproved"}],`
    + `"passages":[{"id":1,"title":"","condition":{"rules":[],"joiner":"all_of"},`
    + `"template":"Dear {Name},"}],"mapping":{"sources":{"name":{"column":0}}},`
    + `"proofread":[{"passage":1,"turns":["plain","plain","plain"]}]}`

import ./fixtures { passage, when }
import ./letters { compose }

fn ways(sources: [Str], name: Text) -> Text {
  passages = List.filled_by(sources.size, at => passage(at + 1, sources[at]))
  of_paragraphs(compose(passages, Mapping(["Name", "שם"]), [name, name]))
    .map(it => it.name)
    .join(" ")
}

test "a passage runs the way of its first letter outside braces, whatever fills them" {
  name = each("Ada", "דוד לוי", "مريم", "", "2")
  expect ways([`{Name}, 25 pounds שלום`, `{שם | חבר} Émile`, `{שם: א / ב} 李`], name)
    == "ltr ltr ltr"
  expect ways([`{Name | friend}, 25 שלום Ada`, "(مرحبا)", "ﷲ", "ދިވެހި", "𞤀"], name)
    == "rtl rtl rtl rtl rtl"
}

test "a passage with no letter follows the first that has one, or else runs left to right" {
  name = each("Ada", "דוד לוי")
  expect ways([`{Name}`, "שלום", "Hello", `{Name}, 25.`], name) == "rtl rtl ltr rtl"
  expect ways([`{Name}`, "Hello", "שלום", "٣؟"], name) == "ltr ltr rtl ltr"
  expect ways([`{Name}`, "\u{200f}25"], name) == "ltr ltr"
}

test "only the passages in the member's own letter count" {
  passages = [passage(1, "שלום", only: when("Name", :equals, "Dov")), passage(2, `{Name}`)]
  expect of_paragraphs(compose(passages, Mapping(["Name"]), ["Dov"])) == [:rtl, :rtl]
  expect of_paragraphs(compose(passages, Mapping(["Name"]), ["Ada"])) == [:ltr]
}

test "a fill is drawn as it is, unless it would get out of its place" {
  fill = each("Ada", "דוד\n12-14 Lock Row", "\u{202e}abc", "a \u{2067}b\u{2066}c\u{2069}\u{2069} d")
  expect contained(fill) == fill
  expect contained("a\u{2069}\u{2067}b\nc\u{2069}\u{2068}")
    == "a\u{2067}b\u{2069}\nc\u{2068}\u{2069}"
  expect contained(each("a\u{2029}b", "a\tb")) == "a b"
}

test "only text that all runs from left to right is sure to stay in order" {
  expect not may_turn("Zoë’s €5,\t\n李")
  control = each("\u{200f}", "\u{61c}", "\u{202b}", "\u{202e}", "\u{2067}", "\u{2068}")
  expect may_turn("a{control}1 2") and may_turn(each("aת", "٣ ٤"))
}

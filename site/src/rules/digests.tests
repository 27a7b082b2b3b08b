test "a digest is made as those in saves were" {
  expect of_paragraphs(["Dear Zoë,", "Pay\nnow."]) == "9DyNe3JgJLcFOxyUVn9ZW91H"
}

test "no kind of space at the end of a line makes a difference" {
  space = each(" ", "  ", "\t", "\r", "\u{a0}", " \u{200b}")
  expect of_paragraphs(["a{space}\n{space}\nb{space}", "c{space}"])
    == of_paragraphs(["a\n\nb", "c"])
  expect of_paragraphs(["a\n{space}"]) == of_paragraphs(["a"])
}

test "a passage that's split at an empty line reads the same" {
  expect of_paragraphs(["a\n\nb"]) == of_paragraphs(["a", "b"])
}

test "capitals, other spaces, breaks and order all make a difference" {
  letters: List<List<Text>> = [
    ["a b"],
    ["A b"],
    ["ab"],
    ["a  b"],
    [" a b"],
    ["a\nb"],
    ["a\n b"],
    ["a", "b"],
    ["b", "a"],
  ]
  expect Set.of(letters.map(letter => of_paragraphs(letter))).size == letters.size
}

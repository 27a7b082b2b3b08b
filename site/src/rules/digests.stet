// Remembers how a letter reads in a few bytes, since a browser hasn't room to save 5,000 whole
// ones.
import codec
import sha256
import ./cells { without_blank_end }
import ./letters { Letter }

const digest_bytes = 18

pub fn of_letter(letter: Letter) -> Text {
  of_paragraphs(letter.paragraphs.filter_map(paragraph => paragraph.finished_text()))
}

// Digests are saved, so any change to how one is made would print every letter again.
pub fn of_paragraphs(paragraphs: [Text]) -> Text {
  // An empty line reads as a break between paragraphs does, so a passage can be split there.
  whole = paragraphs.join("\n\n")
  lines = without_blank_end(whole).split('\n').list().map(line => without_blank_end(line))
  codec.base64(sha256.sha256(lines.join("\n"))[..digest_bytes])
}

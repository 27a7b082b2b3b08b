// Picks a few letters that between them show every wording in use.
import ./letters { Letter, Wording }

// Whether one of the samples, which are positions in `letters`, shows the wording.
pub spec fn is_shown(wording: Wording, letters: [Letter], samples: [Size]) -> Bool {
  any at in samples { at < letters.size and letters[at].shows(wording) }
}

// Whether every wording of this letter is in one of the samples.
pub spec fn is_covered(letter: Letter, letters: [Letter], samples: [Size]) -> Bool {
  every paragraph in letter.paragraphs { is_shown(paragraph.wording, letters, samples) }
}

// Whether each sample shows a wording that none before it does.
pub spec fn none_is_idle(letters: [Letter], samples: [Size]) -> Bool {
  every place, at in samples {
    at < letters.size and not is_covered(letters[at], letters, samples[..place])
  }
}

// The same, for samples that have since been put in another order.
pub spec fn none_was_idle(letters: [Letter], samples: [Size]) -> Bool {
  any picked: List<Size> {
    is_permutation(samples, picked) and none_is_idle(letters, picked)
  }
}

// Whether nobody's letter has to wait for someone else's to be repaired.
pub spec fn needs_no_repairs(letters: [Letter], samples: [Size]) -> Bool {
  every letter in letters {
    if letter.is_complete() {
      every paragraph in letter.paragraphs {
        any at in samples {
          at < letters.size and letters[at].is_complete() and letters[at].shows(paragraph.wording)
        }
      }
    }
  }
}

// Returns the samples' positions.
pub fn pick(letters: [Letter]) -> List<Size> {
  claim every letter in letters { is_covered(letter, letters, result) }
  claim none_is_idle(letters, result)
  claim needs_no_repairs(letters, result)

  counts = count_uses(letters)
  var samples = List<Size>()
  cover(letters, counts, edit samples, only_complete: true)
  cover(letters, counts, edit samples, only_complete: false)
  samples
}

// The same samples, starting with the one that does for the most letters.
pub fn in_reading_order(letters: [Letter]) -> List<Size> {
  claim every at in result { at < letters.size }
  claim every letter in letters { is_covered(letter, letters, result) }
  claim none_was_idle(letters, result)
  claim needs_no_repairs(letters, result)

  pick(letters).sorted_by(at => (not letters[at].is_complete(), -reach(letters[at], letters)))
}

fn reach(sample: Letter, letters: [Letter]) -> Size {
  letters.count(letter => letter.paragraphs.all(paragraph => sample.shows(paragraph.wording)))
}

// Keeps adding the letter with the most to show, until none has anything left.
fn cover(
  letters: [Letter],
  counts: Map<Wording, Int>,
  edit samples: List<Size>,
  only_complete: Bool,
) {
  proved require none_is_idle(letters, samples)
  claim none_is_idle(letters, samples)
  claim every at in old samples { samples.has(at) }
  claim if only_complete {
    every at in samples { (old samples).has(at) or letters[at].is_complete() }
  }

  claim every letter in letters {
    if letter.is_complete() or not only_complete { is_covered(letter, letters, samples) }
  }

  while most_telling(letters, counts, samples, only_complete) is some(next) { samples.push(next) }
}

fn most_telling(
  letters: [Letter],
  counts: Map<Wording, Int>,
  samples: [Size],
  only_complete: Bool,
) -> Size? {
  claim match result {
    some(at) => at < letters.size
      and not is_covered(letters[at], letters, samples)
      and (letters[at].is_complete() or not only_complete)
    none => every letter in letters {
      if letter.is_complete() or not only_complete { is_covered(letter, letters, samples) }
    }
  }

  shown = wordings_in(letters, samples)
  var best: Size? = none, best_worth = 0.0
  for at, letter in letters {
    if only_complete and not letter.is_complete() { continue }
    if letter.paragraphs.all(paragraph => shown.has(paragraph.wording)) { continue }
    letter_worth = worth(letter, shown, counts)
    if best is none or letter_worth > best_worth { (best, best_worth) = (at, letter_worth) }
  }

  best
}

fn wordings_in(letters: [Letter], samples: [Size]) -> Set<Wording> {
  claim every wording: Wording { result.has(wording) == is_shown(wording, letters, samples) }

  var wordings = Set<Wording>()
  for at in samples {
    for paragraph in letters[at].paragraphs { wordings.add(paragraph.wording) }
  }

  wordings
}

// A rare wording counts for more, since the common ones turn up in the other samples anyway.
fn worth(letter: Letter, shown: Set<Wording>, counts: Map<Wording, Int>) -> F64 {
  var total = 0.0
  for paragraph in letter.paragraphs {
    if shown.has(paragraph.wording) { continue }
    total += 1.0 / F64(counts.get(paragraph.wording) else panic("every wording is counted")).sqrt()
  }

  total
}

// Returns how many letters have each wording.
pub fn count_uses(letters: [Letter]) -> Map<Wording, Int> {
  var counts = Map<Wording, Int>()
  for letter in letters {
    for paragraph in letter.paragraphs { counts.get_or_insert(paragraph.wording, 0) += 1 }
  }

  counts
}

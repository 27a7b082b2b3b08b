// Where each blank gets its words, and why it sometimes can't.
import json { Json }
import ./templates { Blank }

// A fixed source gives every member the same words, such as this year's deadline.
pub type Source = column(Size) | fixed(Text)

// A reason that a letter can't be finished.
pub type Gap =
  | empty(Blank)
  | spreadsheet_error(Blank)
  | not_a_number(Blank)
  | unmapped(Blank)
  | unfinished_rule(Blank)
  | slip(Text)

// The blank whose words are at fault, if the fault isn't in how the passage is written.
fn Gap.blank(self) -> Blank? {
  match self {
    :empty(blank) | :spreadsheet_error(blank) | :not_a_number(blank) | :unmapped(blank) => blank
    :unfinished_rule(_) | :slip(_) => none
  }
}

pub fn Gap.message(self) -> Text {
  match self {
    :empty(blank) => "{blank.name} is empty"
    :spreadsheet_error(blank) => "{blank.name} is a spreadsheet error"
    :not_a_number(blank) => "{blank.name} isn’t a number"
    :unmapped(blank) => "{blank.name} has no column"
    :unfinished_rule(blank) => "the condition on {blank.name} is unfinished"
    :slip(text) => "“{text}” isn’t a proper blank"
  }
}

// The sources, and the blanks that are ticked as optional, are kept by the blanks' keys.
pub type Mapping { sources: Map<Text, Source>, optional: Set<Text> = Set() }
pub Mapping is Json

// Gives each column a blank of the same name.
pub fn Mapping.new(columns: [Text]) -> Mapping {
  var sources = Map<Text, Source>()
  for position, name in columns { sources[Blank(name).key] = :column(position) }

  Mapping { sources }
}

pub fn Mapping.source(self, blank: Blank) -> read Source? { @sources.get(blank.key) }

pub fn Mapping.set(edit self, blank: Blank, source: Source) { @sources[blank.key] = source }

pub fn Mapping.is_optional(self, blank: Blank) -> Bool { @optional.has(blank.key) }

pub fn Mapping.set_optional(edit self, blank: Blank, is_optional: Bool) {
  if is_optional { @optional.add(blank.key) } else { @optional.swap_remove(blank.key) }
}

// Returns what one member's cells put in a blank, or none if the blank has no source.
pub fn Mapping.value(self, blank: Blank, cells: [Text]) -> Text? {
  claim match @source(blank) {
    some(:column(position)) if position < cells.size => result == cells[position]
    some(:fixed(words)) => result == words
    else => result is none
  }

  match try @source(blank) {
    :column(position) => try cells.get(position)
    :fixed(words) => words
  }
}

// The column whose cell could be changed to close a gap.
pub fn Mapping.column_behind(self, gap: Gap) -> Size? {
  if @source(try gap.blank()) is some(:column(position)) { position } else { none }
}

// Every blank that had a column or words in the earlier mapping still has them, and the same ones
// are ticked.
pub spec fn Mapping.keeps(self, earlier: Mapping) -> Bool {
  @has_ticks_of(earlier) and every blank: Blank {
    earlier.source(blank) is none or @source(blank) == earlier.source(blank)
  }
}

// The sources are as they were, and no blank has lost its tick.
pub spec fn Mapping.only_adds_ticks_to(self, earlier: Mapping) -> Bool {
  identical(@sources, earlier.sources)
    and every blank: Blank { @is_optional(blank) or not earlier.is_optional(blank) }
}

pub spec fn Mapping.has_ticks_of(self, other: Mapping) -> Bool {
  every blank: Blank { @is_optional(blank) == other.is_optional(blank) }
}

// The mapping once columns are added, from the position `first` on. A blank that has no source
// takes the new column of its name.
pub fn Mapping.with_columns(self, names: [Text], first: Size) -> Mapping {
  claim result.keeps(self)

  var mapping = self
  for at, name in names {
    if mapping.source(Blank(name)) is none { mapping.set(Blank(name), :column(first + at)) }
  }

  mapping
}

// The mapping for a new table. Choices follow their columns by name, wherever those have moved, and
// a new column takes over from fixed words of the same name.
pub fn Mapping.carried_over(self, old_columns: [Text], new_columns: [Text]) -> Mapping {
  claim result.has_ticks_of(self)

  // Words that were typed for everyone are kept, unless a column of their name has just appeared.
  claim every key, source in @sources {
    if source is :fixed(_)
        and (Mapping(old_columns).sources.has(key) or not Mapping(new_columns).sources.has(key)) {
      result.sources.get(key) == source
    }
  }

  // A blank goes on taking the column that it did, if there's still one of that name.
  claim every key, source in @sources {
    if source is :column(position)
        and position < old_columns.size
        and Mapping(new_columns).source(Blank(old_columns[position])) is some(moved) {
      result.sources.get(key) == moved
    }
  }

  (by_old_name, by_name) = (Mapping(old_columns), Mapping(new_columns))
  var mapping = Mapping { ..by_name, optional: copy @optional }
  for key, source in @sources {
    invariant every done, choice in @sources {
      if not _rest.has(done)
          and choice is :column(position)
          and position < old_columns.size
          and by_name.source(Blank(old_columns[position])) is some(moved) {
        mapping.sources.get(done) == moved
      }
    }

    match source {
      :fixed(_) => if by_old_name.sources.has(key) or not by_name.sources.has(key) {
        mapping.sources[key] = source
      }
      :column(position) => {
        name = old_columns.get(position) else continue
        mapping.sources[key] = by_name.source(Blank(name)) else continue
      }
    }
  }

  mapping
}

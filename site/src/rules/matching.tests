import ./fixtures { cells_of }

fn keys(lines: [Str]) -> List<Key> { lines.map(line => key_of(cells_of(line), [0, 1])) }

// "Bo>Beau" is a member who came from a table as Bo, and has been edited to Beau.
fn members(lines: [Str]) -> List<Identity> {
  lines.map(line => {
    (unedited, edited) = line.cut('>')
    member = Member {
      id: 1,
      cells: cells_of(edited else unedited),
      table_cells: cells_of(unedited),
    }

    identity_of(member, [0, 1])
  })
}

test "cells are alike as “is” finds them, and two empty ones are too" {
  rows = keys(["ada  LEE,£2.00", "\u{200b},07", "Cy,2E1"])
  expect pair(rows, members([",7", "Cy,20", "Ada Lee,2"])) == [some(1), none, some(0)]
}

test "a member is matched by all their cells as they stand, or all as they came" {
  renamed = members(["Bo,Lee>Beau,Leigh"])
  expect pair(keys([each("Bo,Lee", "Beau,Leigh")]), renamed) == [some(0)]
  expect pair(keys(["Bo,Leigh", "Beau,Lee"]), renamed) == [none]
}

test "a cell that “is” can't judge is alike only with the same words" {
  expect pair(keys(["#N/A", "1.2.3"]), members(["123", "#REF!", "#N/A"])) == [none, none, some(0)]
}

test "cells aren't run together" { expect pair(keys(["a b,c"]), members(["a,b c"])) == [none] }

test "every empty row is refused, and every row that's like an earlier one" {
  expect pair(keys(["2,Bo", " ,\u{200b}", "02,BO", ",", "2,bo"]), []) fails Unclear {
    clashes: [:empty_row(1), :alike_rows(0, 2), :empty_row(3), :alike_rows(0, 4)],
  }
}

test "a row can't match two members, or a member two rows" {
  expect pair(keys(["Bo"]), members(["Bo>Beau", "Ada", "Cy>Bo"])) fails Unclear {
    clashes: [:two_members(0, 0, 2)],
  }

  expect pair(keys(["Bo", "Ada", "Beau"]), members(["Ada", "Bo>Beau"])) fails Unclear {
    clashes: [:two_rows(1, 0, 2)],
  }
}

test "members who are alike, or have empty cells, are no trouble if no row matches them" {
  expect pair(keys(["Ada"]), members(["Bo", "Bo", ""])) == [none, none, none]
}

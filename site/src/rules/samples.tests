// A family that the tests share, small enough to work out by hand.
//
//              Ada
//         ┌─────┴──────┬───────┐
//        Bert         Fay     Hal
//      ┌──┴───┐        │
//     Cora   Edda     Gil
//      │
//     Dan
import ./chronicle { Chronicle }
import ./model { Family }
import ./sheet { Sheet }
import ./tree { Person, Tree }

pub const ada = 0
pub const bert = 1
pub const cora = 2
pub const dan = 3
pub const edda = 4
pub const fay = 5
pub const gil = 6
pub const hal = 7

// Each row is the next person in line after the founder, and their generation.
pub fn tree_from(rows: [(Person, Int)]) -> Tree {
  var family = tree.founder_alone()
  for (person, generation) in rows { tree.append(edit family, person, generation) }
  family
}

pub fn family() -> Tree {
  tree_from([(bert, 1), (cora, 2), (dan, 3), (edda, 2), (fay, 1), (gil, 2), (hal, 1)])
}

// Bert and Fay die before their turns come. Gil is on the throne at the end, and Hal is living.
pub fn history() -> Chronicle { Chronicle.of(family(), [bert, ada, cora, fay, dan, edda]) }

// Each pair is a child and their parent, and elder siblings come first.
pub fn sheet_of(links: [(Person, Person)]) -> Sheet {
  var sheet = Sheet(8)
  for (child, parent) in links { expect sheet.link(child, parent) }
  sheet
}

pub fn true_sheet() -> Sheet {
  sheet_of([
    (bert, ada),
    (fay, ada),
    (hal, ada),
    (cora, bert),
    (edda, bert),
    (dan, cora),
    (gil, fay),
  ])
}

pub fn sheet_for(family: [tree.Seat]) -> Sheet {
  var sheet = Sheet(family.size)
  for seat in family {
    if tree.parent_of(family, seat.person) is some(parent) {
      expect sheet.link(seat.person, parent)
    }
  }

  sheet
}

pub fn sheet_like(plain: Family) -> Sheet {
  var sheet = Sheet(plain.children.size)
  for parent, brood in plain.children {
    for child in brood { expect sheet.link(child, parent) }
  }

  sheet
}

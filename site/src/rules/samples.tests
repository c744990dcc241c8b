// A family that the tests share, small enough to work out by hand.
//
//              Ada
//         ┌─────┴──────┬───────┐
//        Bert         Fay     Hal
//      ┌──┴───┐        │
//     Cora   Edda     Gil
//      │
//     Dan
import random { Rng }
import ./chronicle { Chronicle }
import ./dynasty
import ./level { Level }
import ./model { Family }
import ./sheet { Sheet }
import ./tree { Person, Tree }

pub const ada = 0
pub const bert = 1
pub const cora = 2
pub const dan = 3
pub const edda = 4
pub const fay = 5
pub const gil = 6
pub const hal = 7

// Each row is the next person in line after the founder, and their generation.
pub fn tree_from(rows: [(Person, Int)]) -> Tree {
  var family = tree.founder_alone()
  for (person, generation) in rows { tree.append(edit family, person, generation) }
  family
}

pub fn family() -> Tree {
  tree_from([(bert, 1), (cora, 2), (dan, 3), (edda, 2), (fay, 1), (gil, 2), (hal, 1)])
}

// Bert and Fay die before their turns come. Gil is on the throne at the end, and Hal is living.
pub fn history() -> Chronicle { Chronicle.of(family(), [bert, ada, cora, fay, dan, edda]) }

// Each pair is a child and their parent, and elder siblings come first.
pub fn sheet_from_links(links: [(Person, Person)]) -> Sheet {
  var sheet = Sheet(8)
  for (child, parent) in links { expect sheet.link(child, parent) }
  sheet
}

pub fn true_sheet() -> Sheet {
  sheet_from_links([
    (bert, ada),
    (fay, ada),
    (hal, ada),
    (cora, bert),
    (edda, bert),
    (dan, cora),
    (gil, fay),
  ])
}

pub fn sheet_from_tree(family: [tree.Seat]) -> Sheet {
  var sheet = Sheet(family.size)
  for seat in family {
    if tree.parent_of(family, seat.person) is some(parent) {
      expect sheet.link(seat.person, parent)
    }
  }

  sheet
}

pub fn sheet_from_model(plain: Family) -> Sheet {
  var sheet = Sheet(plain.children.size)
  for parent, brood in plain.children {
    for child in brood { expect sheet.link(child, parent) }
  }

  sheet
}

// Gives most people a parent, in any order. Each is the true one with this chance.
pub fn muddle(edit rng: Rng, answer: Family, accuracy: F64) -> Sheet {
  size = answer.children.size
  var sheet = Sheet(size)
  for child in rng.sample(sheet.unplaced(), size - 1 - rng.below(size / 2)) {
    parent = answer.parent(child) else panic("only the founder has no parent")
    _ = sheet.link(child, if rng.chance(accuracy) { parent } else { rng.below(size) })
  }

  sheet
}

pub fn family_on(sheet: Sheet) -> Family {
  Family { children: sheet.people().map(parent => sheet.children(parent)) }
}

// This is much quicker than making a puzzle, since it needs no gossip.
pub fn dynasty_for(edit rng: Rng, level: Level) -> (Family, Chronicle) {
  answer = dynasty.invent_family(edit rng, level)
  (model.from_tree(answer), Chronicle.of(answer, dynasty.invent_deaths(edit rng, answer, level)))
}

// Puts most of the uncrowned somewhere in the sheet's line, and returns that line.
pub fn scatter(edit rng: Rng, edit sheet: Sheet, chronicle: Chronicle) -> List<Person> {
  var line = chronicle.monarchs()
  for person in chronicle.roll()[line.size..] {
    if rng.chance(0.7) { line.insert(1 + rng.below(line.size), person) }
  }

  sheet.set_line(line)
  line
}

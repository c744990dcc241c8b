// Compares the sheet with the answer. The claims about the marks and the hints are in these terms.
part of sheet

// Whether each tick is true of this tree, whatever the order of siblings.
pub spec fn has_right_ticks(sheet: Sheet, family: [Seat]) -> Bool {
  every child, choice in sheet.parents {
    if choice is some(parent) { is_child_in(family, child, parent) }
  }
}

// Whether each tick, and the order of the siblings so far, is true of this tree. The sheet may be
// unfinished.
pub spec fn has_no_mistake(sheet: Sheet, answer: [Seat]) -> Bool {
  is_tree(answer, sheet.parents.size)
    and (every one in answer {
      every other in answer {
        (sheet.parents[other.person] != one.person or is_parent(one.place, other.place))
          and (not is_elder(sheet, one.person, other.person)
            or is_elder_sibling(one.place, other.place))
      }
    })
}

// Whether each tick is true of this tree, and so is the order of this person and their siblings.
// Other families may be out of order.
pub spec fn has_no_mistake_about(sheet: Sheet, answer: [Seat], person: Person) -> Bool {
  is_tree(answer, sheet.parents.size)
    and 0 <= person < sheet.parents.size
    and (every one in answer {
      every other in answer {
        (sheet.parents[other.person] != one.person or is_parent(one.place, other.place))
          and (sheet.parents[one.person] != sheet.parents[person]
            or not is_elder(sheet, one.person, other.person)
            or is_elder_sibling(one.place, other.place))
      }
    })
}

// Whether the sheet has two of this parent's children the wrong way round.
pub spec fn is_misranked(sheet: Sheet, answer: [Seat], parent: Person) -> Bool {
  any one in 0..sheet.parents.size {
    any other in 0..sheet.parents.size {
      sheet.parents[one] == parent
        and is_elder(sheet, one, other)
        and is_elder_in(answer, other, one)
    }
  }
}

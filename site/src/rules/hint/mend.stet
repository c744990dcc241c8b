// "Do it for me": carries a hint out, without ever leading away from the answer.
part of hint

// Does what the hint points to.
pub fn Hint.apply(self, puzzle: Puzzle, edit sheet: Sheet) {
  require sheet.parents.size == puzzle.answer.size
  claim if is_true(self, puzzle, old sheet) {
    is_done(self, sheet, puzzle) and loses_no_ground(old sheet, sheet, puzzle.answer)
  }

  // The rest of the puzzle is left for the player.
  claim if is_true(self, puzzle, old sheet) { does_no_more(self, old sheet, sheet) }

  // Only a hint about a wrong place changes the line, and it just takes that person out.
  spec chronicle = puzzle.evidence.chronicle
  claim if self is :wrong_place(person) {
    line_on(sheet, chronicle) == without(line_on(old sheet, chronicle), person)
  } else {
    sheet.line == old sheet.line
  }

  // A player who had made no mistake still hasn't, and so gets no red mark.
  claim if is_true(self, puzzle, old sheet) and has_no_mistake(old sheet, puzzle.answer) {
    has_no_mistake(sheet, puzzle.answer)
  }

  match self {
    :wrong_tick(child) => sheet.unlink(child)
    :wrong_cross(link) => sheet.toggle_ruled_out(link)
    :wrong_place(person) => take_out_of_line(edit sheet, puzzle.evidence.chronicle, person)
    :deduction(link, _) => tick(edit sheet, puzzle.answer, link)
    :red_mark(parent, _) | :wrong_order(parent) => put_in_order(edit sheet, puzzle.answer, parent)
    :ready => {}
  }

  proof if is_true(self, puzzle, old sheet) and has_no_mistake(old sheet, puzzle.answer) {
    adds_no_mistake(old sheet, sheet, puzzle.answer)
  }
}

// Whether what the hint pointed to has been put right.
spec fn is_done(hint: Hint, sheet: Sheet, puzzle: Puzzle) -> Bool {
  answer = puzzle.answer
  match hint {
    :wrong_tick(child) => 0 <= child < sheet.parents.size and sheet.parents[child] is none
    :wrong_cross(link) => not sheet.ruled_out.has(link)
    :wrong_place(person) => not line_on(sheet, puzzle.evidence.chronicle).has(person)
    :deduction(link, _) => 0 <= link.child < sheet.parents.size
      and sheet.parents[link.child] == link.parent
      and not is_misranked(sheet, answer, link.parent)
    :red_mark(parent, _) | :wrong_order(parent) => not is_misranked(sheet, answer, parent)
    :ready => shows(sheet, answer)
  }
}

// Whether nothing has changed but the square that the hint is about, and the order of that parent's
// children.
spec fn does_no_more(hint: Hint, before: Sheet, after: Sheet) -> Bool {
  match hint {
    :wrong_tick(child) => changes_only(before, after, child, none, none)
    :wrong_cross(link) => changes_only(before, after, none, none, link)
    :deduction(link, _) => changes_only(before, after, link.child, link.parent, link)
    :red_mark(parent, _) | :wrong_order(parent) => changes_only(before, after, none, parent, none)
    :wrong_place(_) | :ready => changes_only(before, after, none, none, none)
  }
}

// Whether no other child has a new parent, no other parent's children have a new order, and no
// other cross has gone.
spec fn changes_only(
  before: Sheet,
  after: Sheet,
  child: Person?,
  parent: Person?,
  cross: Link?,
) -> Bool {
  after.parents.size == before.parents.size
    and (every person, choice in after.parents {
      person == child or choice == before.parents[person]
    })
    and (every one, choice in after.parents {
      every other in 0..after.parents.size {
        if is_elder(after, one, other) { choice == parent or is_elder(before, one, other) }
      }
    })
    and (every link in before.ruled_out { link == cross or after.ruled_out.has(link) })
}

// Whether each new tick is right, each tick or cross that went was wrong, no cross is new, and any
// two siblings who have come into a new order are in the right one.
spec fn loses_no_ground(before: Sheet, after: Sheet, answer: [Seat]) -> Bool {
  after.parents.size == before.parents.size
    and (every child, choice in after.parents {
      choice == before.parents[child]
        or ((if choice is some(parent) { is_child_in(answer, child, parent) })
          and (if before.parents[child] is some(parent) { not is_child_in(answer, child, parent) }))
    })
    and (every link in after.ruled_out { before.ruled_out.has(link) })
    and (every link in before.ruled_out {
      after.ruled_out.has(link) or is_child_in(answer, link.child, link.parent)
    })
    and (every one in 0..after.parents.size {
      every other in 0..after.parents.size {
        if is_elder(after, one, other) {
          is_elder(before, one, other) or is_elder_in(answer, one, other)
        }
      }
    })
}

// A tick makes the child the youngest, which may well be a mistake, so this ranks them too.
fn tick(edit sheet: Sheet, answer: [Seat], link: Link) {
  proved require is_tree(answer, sheet.parents.size)
  spec is_sound =
    has_right_ticks(old sheet, answer) and is_child_in(answer, link.child, link.parent)
  claim sheet.line == old sheet.line
  claim if is_sound {
    loses_no_ground(old sheet, sheet, answer) and sheet.parents[link.child] == link.parent
  }

  claim if is_sound {
    not is_misranked(sheet, answer, link.parent)
      and changes_only(old sheet, sheet, link.child, link.parent, link)
  }

  proof if is_sound and descends(sheet, link.parent, link.child) {
    is_deeper(sheet, answer, link.parent, link.child)
  }

  _ = sheet.link(link.child, link.parent)
  proof if is_sound and (old sheet).parents[link.child] is some(parent) {
    has_one_parent(answer, link.child, parent, link.parent)
  }

  put_in_order(edit sheet, answer, link.parent)
}

// Puts the children that this parent has so far in their true order.
fn put_in_order(edit sheet: Sheet, answer: [Seat], parent: Person) {
  proved require is_tree(answer, sheet.parents.size)
  claim sheet.parents == old sheet.parents and sheet.ruled_out == old sheet.ruled_out
  claim sheet.line == old sheet.line
  claim if has_right_ticks(old sheet, answer) {
    not is_misranked(sheet, answer, parent) and every one, choice in sheet.parents {
      every other in 0..sheet.parents.size {
        if is_elder(sheet, one, other) {
          if choice == parent {
            is_elder_in(answer, one, other)
          } else {
            is_elder(old sheet, one, other)
          }
        }
      }
    }
  }

  order = children_of(answer, parent).filter(child => sheet.parents[child] == parent)
  prove every at in 0..order.size {
    every before in 0..at { is_elder_in(answer, order[before], order[at]) }
  }

  prove if has_right_ticks(sheet, answer) {
    has_no_repeats(order) and are_the_children(sheet, parent, order)
  }

  sheet.rank(order)
  proof if has_right_ticks(old sheet, answer) { is_ranked(sheet, answer, parent, order) }
}

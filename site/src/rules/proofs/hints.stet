// Why each hint is true.
part of hint

spec fn are_the_links(links: [Link], family: [Seat]) -> Bool {
  (every link in links { is_child_in(family, link.child, link.parent) })
    and (every child in 1..family.size {
      any link in links { link.child == child }
    })
}

// With every tick right, two lists of a parent's children can only differ in their order.
proof fn differ_only_in_order(
  sheet: Sheet,
  answer: [Seat],
  parent: Person,
  brood: [Person],
  true_brood: [Person],
) {
  require is_tree(answer, sheet.parents.size)
    and has_right_ticks(sheet, answer)
    and is_complete(sheet)
  require is_brood(sheet, parent, brood) and is_brood_in(answer, parent, true_brood)
  claim is_misranked(sheet, answer, parent) == (brood != true_brood)

  are_ticked(sheet, answer, parent, true_brood)
  if not is_misranked(sheet, answer, parent) { has_one_brood(sheet, parent, brood, true_brood) }
}

proof fn are_ticked(sheet: Sheet, answer: [Seat], parent: Person, true_brood: [Person]) {
  require is_tree(answer, sheet.parents.size)
    and has_right_ticks(sheet, answer)
    and is_complete(sheet)
  require is_brood_in(answer, parent, true_brood)
  claim are_the_children(sheet, parent, true_brood) and has_no_repeats(true_brood)

  prove every child in true_brood { sheet.parents[child] == parent } by {
    has_one_parent(answer, child, parent, sheet.parents[child] else parent)
  }
}

proof fn has_the_answer(sheet: Sheet, answer: [Seat]) {
  require is_tree(answer, sheet.parents.size)
    and has_right_ticks(sheet, answer)
    and is_complete(sheet)
  require every parent in 0..answer.size { not is_misranked(sheet, answer, parent) }
  claim shows(sheet, answer)

  prove every one in 0..answer.size {
    every other in 0..answer.size {
      if is_elder(sheet, answer[one].person, answer[other].person) {
        place.is_elder_sibling(answer[one].place, answer[other].place)
      }
    }
  } by {
    parent = sheet.parents[answer[one].person] else 0
    siblings_are_in_order(answer, parent, min(one, other), max(one, other))
    prove not is_misranked(sheet, answer, parent)
  }

  shows_it_once_complete(sheet, answer)
}

proof fn red_means_misranked(remark: Remark, sheet: Sheet, answer: [Seat]) {
  require is_tree(answer, sheet.parents.size) and has_right_ticks(sheet, answer)
  require not is_complete(sheet)
    and remark.fits(answer)
    and remark_standing(remark, sheet) is :disagrees
  claim 0 <= remark.subject < sheet.parents.size
  claim sheet.parents[remark.subject] is some(parent) and is_misranked(sheet, answer, parent)

  if sheet.parents[remark.subject] is some(parent) {
    if is_misranked(sheet, answer, parent) { return }
    agrees_on_elders(sheet, answer, parent)
  }

  prove has_no_mistake_about(sheet, answer, remark.subject)
}

// Two right ticks make siblings in the answer, so if they aren't the wrong way round, they're the
// right way.
proof fn agrees_on_elders(sheet: Sheet, answer: [Seat], parent: Person) {
  require is_tree(answer, sheet.parents.size) and has_right_ticks(sheet, answer)
  require not is_misranked(sheet, answer, parent)
  claim every one in answer {
    every other in answer {
      if sheet.parents[one.person] == parent and is_elder(sheet, one.person, other.person) {
        place.is_elder_sibling(one.place, other.place)
      }
    }
  }

  prove every one in 0..answer.size {
    every other in 0..answer.size {
      if sheet.parents[answer[one].person] == parent
          and is_elder(sheet, answer[one].person, answer[other].person) {
        place.is_elder_sibling(answer[one].place, answer[other].place)
      }
    }
  } by {
    siblings_are_in_order(answer, parent, min(one, other), max(one, other))
  }
}

// The sheet puts `one` ahead, and their branches part at this parent's children. The answer
// doesn't.
proof fn fork_is_misranked(
  sheet: Sheet,
  answer: [Seat],
  parent: Person,
  one: Person,
  other: Person,
) {
  require is_tree(answer, sheet.parents.size) and has_right_ticks(sheet, answer)
  require sheet_puts_ahead(sheet, one, other) and not law_puts_ahead(answer, one, other)
  require forks_at(sheet, parent, one, other) or forks_at(sheet, parent, other, one)
  claim forks_at(sheet, parent, one, other) and is_misranked(sheet, answer, parent)

  is_never_ahead_both_ways(sheet, one, other)
  if is_misranked(sheet, answer, parent) { return }
  agrees_on_elders(sheet, answer, parent)
  prove every elder in 0..sheet.parents.size {
    every younger in 0..sheet.parents.size {
      if sheet.parents[elder] == parent and parts_at(sheet, elder, younger, one, other) {
        law_puts_ahead(answer, one, other)
      }
    }
  } by {
    elder_branch_is_truly_ahead(sheet, answer, elder, younger, one, other)
  }
}

proof fn answer_has_no_red_mark(puzzle: Puzzle, sheet: Sheet) {
  spec chronicle = puzzle.evidence.chronicle
  spec line = line_on(sheet, chronicle)

  require sheet.parents.size == puzzle.answer.size and shows(sheet, puzzle.answer)
  require is_right_line(line, puzzle.answer)

  claim not has_red_remark(puzzle, sheet)
  claim not has_red_reign(chronicle, sheet, chronicle.reigns().size)
  claim not has_red_place(chronicle, sheet, line.size)

  prove every reign in chronicle.reigns() { not is_red_reign(chronicle, reign, sheet) } by {
    if is_red_reign(chronicle, reign, sheet) {
      red_reign_means_a_mistake(chronicle, reign, sheet, puzzle.answer)
    }
  }

  prove every person in line { not is_red_place(chronicle, sheet, line, person) } by {
    if is_red_place(chronicle, sheet, line, person) {
      red_place_means_a_mistake(chronicle, sheet, line, person, puzzle.answer)
    }
  }
}

spec fn states_a_tick(remark: Remark, sheet: Sheet) -> Bool {
  0 <= remark.subject < sheet.parents.size
    and sheet.parents[remark.subject] is some(parent)
    and remark == assertion(Link { child: remark.subject, parent })
}

// `doubted` is the evidence that the search was given, and found no tree for.
proof fn follows_if_no_tree_denies_it(
  link: Link,
  evidence: Evidence,
  cited: [Int],
  sheet: Sheet,
  doubted: Evidence,
) {
  require doubted.chronicle == evidence.chronicle
    and every at in cited { 0 <= at < evidence.gossip.size }
  require every remark in doubted.gossip {
    remark == denial(link)
      or (any at in cited { remark == evidence.gossip[at] })
      or states_a_tick(remark, sheet)
  }

  require every family: Tree { not search.is_solution(doubted, family) }
  claim can_be_worked_out(link, evidence, cited, sheet)

  // A tree without the link would bear out its denial, and so the search would have found it.
  prove every family: Tree {
    if is_tree(family, evidence.chronicle.size)
        and evidence.chronicle.fits(family)
        and (every at in cited { evidence.gossip[at].fits(family) })
        and has_right_ticks(sheet, family) {
      is_child_in(family, link.child, link.parent)
    }
  } by {
    prove every child, choice in sheet.parents {
      if choice is some(parent) { assertion(Link { child, parent }).fits(family) }
    }
  }
}

// Right ticks only lead down the answer's generations, so one more can't close a loop.
proof fn is_deeper(sheet: Sheet, answer: [Seat], person: Person, ancestor: Person) {
  require is_tree(answer, sheet.parents.size) and has_right_ticks(sheet, answer)
  require 0 <= person < sheet.parents.size
    and 0 <= ancestor < sheet.parents.size
    and descends(sheet, person, ancestor)
  decreases place_on(sheet, person).size
  claim every one in answer {
    every other in answer {
      if one.person == person and other.person == ancestor { one.place.size > other.place.size }
    }
  }

  parent = sheet.parents[person] else return
  if parent != ancestor { is_deeper(sheet, answer, parent, ancestor) }
}

proof fn adds_no_mistake(before: Sheet, after: Sheet, answer: [Seat]) {
  require has_no_mistake(before, answer) and loses_no_ground(before, after, answer)
  claim has_no_mistake(after, answer)
}

proof fn is_ranked(sheet: Sheet, answer: [Seat], parent: Person, brood: [Person]) {
  require is_tree(answer, sheet.parents.size) and is_brood(sheet, parent, brood)
  require every at in 0..brood.size {
    every before in 0..at { is_elder_in(answer, brood[before], brood[at]) }
  }

  claim not is_misranked(sheet, answer, parent)

  prove every one in 0..sheet.parents.size {
    every other in 0..sheet.parents.size {
      if sheet.parents[one] == parent and is_elder(sheet, one, other) {
        is_elder_in(answer, one, other)
      }
    }
  }
}

// Finds the family that's behind a red mark, on an unfinished sheet whose ticks and line are right.
part of hint

fn is_red(remark: Remark, sheet: Sheet) -> Bool { standing(remark, sheet) is :disagrees }

spec fn is_topmost_red(remarks: [Remark], sheet: Sheet, at: Int) -> Bool {
  0 <= at < remarks.size
    and is_red(remarks[at], sheet)
    and every above in 0..at { not is_red(remarks[above], sheet) }
}

spec fn has_red_remark(puzzle: Puzzle, sheet: Sheet) -> Bool {
  any remark in puzzle.evidence.gossip { is_red(remark, sheet) }
}

// Whether any of the first so many reigns is red.
spec fn has_red_reign(chronicle: Chronicle, sheet: Sheet, count: Int) -> Bool {
  any at, reign in chronicle.reigns() {
    at < count and reign_standing(chronicle, reign, sheet) is some(:disagrees)
  }
}

// Whether any of the first so many places in the line is red.
spec fn has_red_place(chronicle: Chronicle, sheet: Sheet, count: Int) -> Bool {
  line = line_on(sheet, chronicle)
  any at, person in line {
    at < count and clash(chronicle, sheet, line, person) is not none
  }
}

spec fn has_red_mark(puzzle: Puzzle, sheet: Sheet) -> Bool {
  chronicle = puzzle.evidence.chronicle
  has_red_remark(puzzle, sheet)
    or has_red_reign(chronicle, sheet, chronicle.reigns().size)
    or has_red_place(chronicle, sheet, line_on(sheet, chronicle).size)
}

// Whether this is the first red mark in the hints' order, and this parent's family makes it red.
spec fn is_first_red(mark: Mark, parent: Person, puzzle: Puzzle, sheet: Sheet) -> Bool {
  chronicle = puzzle.evidence.chronicle
  (reigns, line) = (chronicle.reigns(), line_on(sheet, chronicle))
  match mark {
    :remark(at) => is_topmost_red(puzzle.evidence.gossip, sheet, at)
      and is_child_in(puzzle.answer, puzzle.evidence.gossip[at].subject, parent)
    :reign(at) => not has_red_remark(puzzle, sheet)
      and not has_red_reign(chronicle, sheet, at)
      and 0 <= at < reigns.size
      and any rival in passed_over(chronicle, reigns[at], sheet) {
        is_fork(sheet, parent, reigns[at].monarch, rival)
      }
    :place(person) => not has_red_remark(puzzle, sheet)
      and not has_red_reign(chronicle, sheet, reigns.size)
      and line.find(person) is some(at)
      and not has_red_place(chronicle, sheet, at)
      and clash(chronicle, sheet, line, person) is not none
      and any other in line {
        is_reversed(sheet, line, person, other) and is_fork(sheet, parent, person, other)
      }
  }
}

// Whether these two branch apart at this parent's children.
spec fn is_fork(sheet: Sheet, parent: Person, one: Person, other: Person) -> Bool {
  sheet.fork(one, other) == parent or sheet.fork(other, one) == parent
}

fn explain_red_mark(puzzle: Puzzle, sheet: Sheet) -> Hint? {
  proved require sheet.parents.size == puzzle.answer.size
    and has_right_ticks(sheet, puzzle.answer)
    and is_right_line(line_on(sheet, puzzle.evidence.chronicle), puzzle.answer)
    and not is_complete(sheet)
  claim match result {
    some(hint) => hint is :red_mark(_, _) and is_true(hint, puzzle, sheet)
    none => not has_red_mark(puzzle, sheet)
  }

  // With every tick right, a remark can only be red because of the order of its subject's siblings.
  Evidence { chronicle, gossip } = puzzle.evidence
  if gossip.find_where(remark => is_red(remark, sheet)) is some(at) {
    proof red_means_misranked(gossip[at], sheet, puzzle.answer)
    parent = sheet.parents[gossip[at].subject] else panic("siblings have a parent")
    return :red_mark(parent, :remark(at))
  }

  for at, reign in chronicle.reigns() {
    rivals = passed_over(chronicle, reign, sheet)
    if rivals.is_empty() { continue }
    return :red_mark(family_at_fault(sheet, reign.monarch, rivals), :reign(at))
  }

  line = line_on(sheet, chronicle)
  person = try line.first_where(it => clash(chronicle, sheet, line, it) is not none)
  others = line.filter(other => is_reversed(sheet, line, person, other))
  :red_mark(family_at_fault(sheet, person, others), :place(person))
}

// The sheet has this person and each of the others the wrong way round. Their branches part at
// the children of one of the person's ancestors, and this returns whichever is nearest the founder.
fn family_at_fault(sheet: Sheet, person: Person, others: [Person]) -> Person {
  others
      .filter_map(other => sheet.fork(other, person) else sheet.fork(person, other))
      .min_by(parent => sheet.generation(parent))
    else panic("a true ancestor is truly ahead")
}

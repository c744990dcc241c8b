// Finds the family that's behind a red mark, on an unfinished sheet whose ticks and line are right.
part of hint

fn is_red(remark: Remark, chronicle: Chronicle, sheet: Sheet) -> Bool {
  mark_remark(remark, sheet, line_on(sheet, chronicle)).seal() is :disagrees
}

spec fn is_topmost_red(remarks: [Remark], chronicle: Chronicle, sheet: Sheet, at: Int) -> Bool {
  0 <= at < remarks.size
    and is_red(remarks[at], chronicle, sheet)
    and every above in 0..at { not is_red(remarks[above], chronicle, sheet) }
}

spec fn has_red_remark(puzzle: Puzzle, sheet: Sheet) -> Bool {
  any remark in puzzle.evidence.gossip { is_red(remark, puzzle.evidence.chronicle, sheet) }
}

// Whether any of the first so many reigns is red.
spec fn has_red_reign(chronicle: Chronicle, sheet: Sheet, count: Int) -> Bool {
  any at, reign in chronicle.reigns() { at < count and is_red_reign(chronicle, reign, sheet) }
}

// Whether any of the first so many places in the line is red.
spec fn has_red_place(chronicle: Chronicle, sheet: Sheet, count: Int) -> Bool {
  line = line_on(sheet, chronicle)
  any at, person in line { at < count and is_red_place(chronicle, sheet, line, person) }
}

spec fn has_red_mark(puzzle: Puzzle, sheet: Sheet) -> Bool {
  chronicle = puzzle.evidence.chronicle
  has_red_remark(puzzle, sheet)
    or has_red_reign(chronicle, sheet, chronicle.reigns().size)
    or has_red_place(chronicle, sheet, line_on(sheet, chronicle).size)
}

// Whether this is the first red mark in the hints' order, and this parent's family makes it red.
spec fn is_first_red(target: Target, parent: Person, puzzle: Puzzle, sheet: Sheet) -> Bool {
  chronicle = puzzle.evidence.chronicle
  match target {
    :remark(at) => is_topmost_red(puzzle.evidence.gossip, chronicle, sheet, at)
      and is_child_in(puzzle.answer, puzzle.evidence.gossip[at].subject, parent)
    :reign(at) =>
      not has_red_remark(puzzle, sheet) and is_earliest_red(chronicle, sheet, at, parent)
    :place(person) => not has_red_remark(puzzle, sheet)
      and not has_red_reign(chronicle, sheet, chronicle.reigns().size)
      and is_foremost_red(chronicle, sheet, person, parent)
  }
}

spec fn is_earliest_red(chronicle: Chronicle, sheet: Sheet, at: Int, parent: Person) -> Bool {
  reigns = chronicle.reigns()
  0 <= at < reigns.size
    and not has_red_reign(chronicle, sheet, at)
    and is_red_reign(chronicle, reigns[at], sheet)
    and any rival in 0..chronicle.size {
      is_rival(chronicle, reigns[at], rival) and forks_at(sheet, parent, rival, reigns[at].monarch)
    }
}

spec fn is_foremost_red(
  chronicle: Chronicle,
  sheet: Sheet,
  person: Person,
  parent: Person,
) -> Bool {
  line = line_on(sheet, chronicle)
  (any at in 0..line.size {
    line[at] == person and not has_red_place(chronicle, sheet, at)
  })
    and is_red_place(chronicle, sheet, line, person)
    and any other in line {
      (line_puts_ahead(line, person, other) and forks_at(sheet, parent, other, person))
        or (line_puts_ahead(line, other, person) and forks_at(sheet, parent, person, other))
    }
}

fn explain_red_mark(puzzle: Puzzle, sheet: Sheet) -> Hint? {
  proved require sheet.parents.size == puzzle.answer.size
    and has_right_ticks(sheet, puzzle.answer)
    and is_right_line(line_on(sheet, puzzle.evidence.chronicle), puzzle.answer)
    and not is_complete(sheet)
  claim match result {
    some(hint) => hint is :red_mark(_, _) and is_true(hint, puzzle, sheet)
    none => not has_red_mark(puzzle, sheet)
  }

  // With the ticks and the line right, only the order of its subject's siblings makes a remark red.
  Evidence { chronicle, gossip } = puzzle.evidence
  if gossip.find_where(remark => is_red(remark, chronicle, sheet)) is some(at) {
    proof red_means_misranked(gossip[at], sheet, puzzle.answer)
    parent = sheet.parents[gossip[at].subject] else panic("siblings have a parent")
    return :red_mark(parent, :remark(at))
  }

  if earliest_red_reign(chronicle, sheet, puzzle.answer) is some((at, parent)) {
    return :red_mark(parent, :reign(at))
  }

  (person, parent) = try foremost_red_place(chronicle, sheet, puzzle.answer)
  :red_mark(parent, :place(person))
}

// Whether this answer is the chronicle's, and each tick is true of it.
spec fn is_well_ticked(chronicle: Chronicle, sheet: Sheet, answer: [Seat]) -> Bool {
  sheet.parents.size == chronicle.size
    and is_tree(answer, chronicle.size)
    and chronicle.fits(answer)
    and has_right_ticks(sheet, answer)
}

// Returns the reign's position, and the parent whose children make it red.
fn earliest_red_reign(chronicle: Chronicle, sheet: Sheet, answer: [Seat]) -> (Int, Person)? {
  proved require is_well_ticked(chronicle, sheet, answer)
  claim match result {
    some((at, parent)) =>
      is_earliest_red(chronicle, sheet, at, parent) and is_misranked(sheet, answer, parent)
    none => not has_red_reign(chronicle, sheet, chronicle.reigns().size)
  }

  for at, reign in chronicle.reigns() {
    ahead = passed_over(chronicle, reign, sheet)
    if ahead.is_empty() { continue }
    (rival, parent) = highest_fork(sheet, reign.monarch, ahead)
    proof monarch_is_ahead(chronicle, reign, answer, rival)
    proof fork_is_misranked(sheet, answer, parent, rival, reign.monarch)
    return (at, parent)
  }

  none
}

// Returns whose place it is, and the parent whose children make it red.
fn foremost_red_place(chronicle: Chronicle, sheet: Sheet, answer: [Seat]) -> (Person, Person)? {
  proved require is_well_ticked(chronicle, sheet, answer)
    and is_right_line(line_on(sheet, chronicle), answer)
  claim match result {
    some((person, parent)) =>
      is_foremost_red(chronicle, sheet, person, parent) and is_misranked(sheet, answer, parent)
    none => not has_red_place(chronicle, sheet, line_on(sheet, chronicle).size)
  }

  line = line_on(sheet, chronicle)
  for at, person in line {
    invariant not has_red_place(chronicle, sheet, at)

    if clash(chronicle, sheet, line, person) is none { continue }
    (other, parent) = highest_fork(sheet, person, reversed_with(sheet, line, person))
    proof if line_puts_ahead(line, person, other) {
      fork_is_misranked(sheet, answer, parent, other, person)
    } else {
      fork_is_misranked(sheet, answer, parent, person, other)
    }

    return (person, parent)
  }

  none
}

// The sheet has this person the wrong way round with each of the others. This returns the one who
// branches off nearest the founder, and the parent at whose children that happens.
fn highest_fork(sheet: Sheet, person: Person, others: [Person]) -> (Person, Person) {
  claim others.has(result.0)
  claim forks_at(sheet, result.1, result.0, person) or forks_at(sheet, result.1, person, result.0)

  others
      .filter_map(other => (other, sheet.fork(other, person) else try sheet.fork(person, other)))
      .min_by(((_, parent)) => sheet.generation(parent))
    else panic("with right ticks, only siblings can be the wrong way round")
}

import random
import ./large_model
import ./level { Level }
import ./model { Family }
import ./samples { family_on, muddle, scatter, sheet_from_tree }
import ./verdict { judge }

type Member = Int where 0 <= it < 7

// Follows hints until there's nothing left to do.
fn follow_hints(puzzle: Puzzle, edit sheet: Sheet) {
  for _ in 0..4 * puzzle.answer.size {
    hint = next_hint(puzzle, sheet)
    if hint is :ready { break }
    hint.apply(puzzle, edit sheet)
  }

  expect next_hint(puzzle, sheet) is :ready and sheet.unplaced() == []
  expect judge(puzzle, sheet.branch(tree.founder)) == :solved
}

test "hints lead from any muddle to the answer" (
  number: u16,
  ticks: List<(Member, Member)>,
  crosses: List<(Member, Member)>,
  seed: u32,
) {
  puzzle = Puzzle(:squire, number)
  var sheet = Sheet(7), rng = random.new(seed)
  _ = scatter(edit rng, edit sheet, puzzle.evidence.chronicle)
  for (child, parent) in crosses { sheet.toggle_ruled_out(Link { child, parent }) }
  for (child, parent) in ticks { _ = sheet.link(child, parent) }
  follow_hints(puzzle, edit sheet)
}

test "hints solve the largest puzzles" {
  set_time_limit(120s)
  for number in 1..=3 {
    var sheet = Sheet(Level.chancellor.size)
    follow_hints(Puzzle(:chancellor, number), edit sheet)
  }
}

test "hints alone never put siblings out of order, or turn a remark red" {
  set_time_limit(120s)
  for (level, puzzles) in [(Level.page, 50), (Level.squire, 12), (Level.herald, 3)] {
    for number in 1..=puzzles {
      puzzle = Puzzle(level, number)
      plain = model.from_tree(puzzle.answer)
      var sheet = Sheet(level.size)
      for _ in 1..level.size {
        next_hint(puzzle, sheet).apply(puzzle, edit sheet)
        expect puzzle.evidence.gossip.all(remark => remark_standing(remark, sheet) != :disagrees)
        for parent, brood in plain.children {
          expect sheet.children(parent) == brood.filter(child => sheet.parents[child] is not none)
        }
      }

      expect next_hint(puzzle, sheet) is :ready
    }
  }
}

test "with right ticks in any order, hints mend each red mark before they place anyone" (
  number: u16,
  seed: u32,
) {
  puzzle = Puzzle(:squire, number)
  plain = model.from_tree(puzzle.answer)
  var rng = random.new(seed), sheet = Sheet(Level.squire.size)
  for child in rng.sample(sheet.unplaced(), Level.squire.size - 2) {
    expect sheet.link(child, plain.parent(child) else panic("only the founder has no parent"))
    var mended = copy sheet
    while puzzle.evidence.gossip.first_where(
      remark => remark_standing(remark, mended) is :disagrees
    ) is some(red) {
      var expected = sheet.people().map(parent => mended.children(parent))
      parent = plain.parent(red.subject) else panic("the founder has no siblings to misrank")
      expected[parent] = plain.children[parent].filter(it => sheet.parents[it] is not none)

      hint = next_hint(puzzle, mended)
      for at, remark in puzzle.evidence.gossip { expect hint.cites(at) == (remark == red) }
      hint.apply(puzzle, edit mended)
      expect sheet.people().map(person => mended.children(person)) == expected
      expect remark_standing(red, mended) != :disagrees
    }

    mend_red_reigns(puzzle, edit mended)
    expect next_hint(puzzle, mended) is :deduction(_, _)
  }
}

// Expects a hint for each red reign in turn, until the plain model finds none.
fn mend_red_reigns(puzzle: Puzzle, edit sheet: Sheet) {
  chronicle = puzzle.evidence.chronicle
  for at, monarch in chronicle.monarchs() {
    loop {
      plain = family_on(sheet)
      ahead = model.rivals(chronicle, monarch).filter(rival => plain.is_ahead(rival, monarch))
      if ahead.is_empty() { break }
      hint = next_hint(puzzle, sheet)
      expect hint == :red_mark(plain.shared_ancestor([monarch] + ahead), :reign(at))
      hint.apply(puzzle, edit sheet)
    }
  }
}

// Returns the hint that the plain model expects for a wrong place, if there is one.
fn wrong_place_in(line: [Person], answer: Family, monarchs: [Person]) -> Hint? {
  wrong = line.filter(it => not monarchs.has(it) and not answer.reversed_with(line, it).is_empty())
  worst = wrong.first_where(it => answer.reversed_with(line, it).any(other => monarchs.has(other)))
  :wrong_place(worst else try wrong.first())
}

// Does the same for a red place, in a line that's right.
fn red_place_in(line: [Person], plain: Family, monarchs: [Person]) -> Hint? {
  person = try line.first_where(
    it => not monarchs.has(it) and not plain.reversed_with(line, it).is_empty()
  )
  :red_mark(plain.shared_ancestor([person] + plain.reversed_with(line, person)), :place(person))
}

test "with right ticks, hints mend the wrong places first, and the red places last" {
  set_time_limit(120s)
  var rng = random.new(1), red_places = 0
  for (level, number) in [(Level.squire, 4), (Level.herald, 1), (Level.chancellor, 2)] {
    puzzle = Puzzle(level, number)
    chronicle = puzzle.evidence.chronicle
    (answer, monarchs) = (model.from_tree(puzzle.answer), chronicle.monarchs())
    for _ in 0..100 {
      var sheet = muddle(edit rng, answer, 1.0)
      sheet.unlink(1 + rng.below(level.size - 1))
      _ = scatter(edit rng, edit sheet, chronicle)
      while wrong_place_in(line_on(sheet, chronicle), answer, monarchs) is some(expected) {
        expect next_hint(puzzle, sheet) == expected
        expected.apply(puzzle, edit sheet)
      }

      line = answer.line_from(founder).filter(it => monarchs.has(it) or rng.chance(0.8))
      sheet.set_line(line)
      while puzzle.evidence.gossip.any(remark => is_red(remark, chronicle, sheet)) {
        next_hint(puzzle, sheet).apply(puzzle, edit sheet)
      }

      mend_red_reigns(puzzle, edit sheet)
      while red_place_in(line, family_on(sheet), monarchs) is some(expected) {
        expect next_hint(puzzle, sheet) == expected
        expected.apply(puzzle, edit sheet)
        red_places += 1
      }
    }
  }

  expect red_places >= 10
}

test "a parent to work out is the same whatever right line there is" (number: u16) {
  puzzle = Puzzle(:squire, number)
  var sheet = Sheet(Level.squire.size)
  sheet.set_line(model.from_tree(puzzle.answer).line_from(founder))
  expect next_hint(puzzle, sheet) == next_hint(puzzle, Sheet(Level.squire.size))
}

test "wrong ticks are pointed out in the grid's order, which gives nothing away" (number: u16) {
  puzzle = Puzzle(:squire, number)
  plain = model.from_tree(puzzle.answer)
  wronged = puzzle.evidence.chronicle.roll()[1..].filter(child => plain.parent(child) != founder)
  var sheet = Sheet(Level.squire.size)
  for child in wronged { expect sheet.link(child, founder) }
  for child in wronged {
    expect next_hint(puzzle, sheet) == :wrong_tick(child)
    sheet.unlink(child)
  }
}

test "the answer needs no hint" (number: u16) {
  puzzle = Puzzle(:page, number)
  expect next_hint(puzzle, sheet_from_tree(puzzle.answer)) is :ready
}

fn is_forced(families: [Family], remarks: [Remark], link: Link) -> Bool {
  families.all(
    family => family.parent(link.child) == link.parent
      or not remarks.all(remark => family.bears_out(remark))
  )
}

test "a deduction follows from the remarks that it cites, and needs each of them" {
  set_time_limit(120s)
  everyone = model.all_families(Level.squire.size)
  for number in 1..=8 {
    puzzle = Puzzle(:squire, number)
    var families = everyone.filter(family => family.agrees_with(puzzle.evidence.chronicle))
    var sheet = Sheet(Level.squire.size)
    while not sheet.unplaced().is_empty() {
      hint = next_hint(puzzle, sheet)
      :deduction(link, cited) = hint else panic("nothing is wrong")
      remarks = cited.map(at => puzzle.evidence.gossip[at])
      expect is_forced(families, remarks, link)
      expect remarks.all(
        left_out => not is_forced(families, remarks.filter(it => it != left_out), link)
      )
      hint.apply(puzzle, edit sheet)
      families.retain(family => family.parent(link.child) == link.parent)
    }
  }
}

test "at Herald, a deduction follows, and no row could be worked out from fewer remarks" {
  set_time_limit(120s)
  puzzle = Puzzle(:herald, 1)
  Evidence { chronicle, gossip } = puzzle.evidence
  answer = model.from_tree(puzzle.answer)
  var families = large_model.solutions(large_model.all_shapes(Level.herald.size), Evidence {
    chronicle,
    gossip: [],
  })

  var sheet = Sheet(Level.herald.size)
  while not sheet.unplaced().is_empty() {
    hint = next_hint(puzzle, sheet)
    :deduction(link, cited) = hint else panic("nothing is wrong")
    expect is_forced(families, cited.map(at => gossip[at]), link)
    for child in sheet.unplaced() {
      other = Link { child, parent: answer.parent(child) else panic("the founder isn't unplaced") }
      for choice in 0..1 << gossip.size {
        remarks = List
          .filled_by(gossip.size, at => at)
          .filter(at => (choice >> at) % 2 == 1)
          .map(at => gossip[at])
        if remarks.size < cited.size { expect not is_forced(families, remarks, other) }
      }
    }

    hint.apply(puzzle, edit sheet)
    families.retain(family => family.parent(link.child) == link.parent)
  }
}

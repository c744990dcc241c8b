import random
import ./dynasty
import ./level { Level }
import ./model { Family }
import ./place { Kinship }
import ./samples {
  ada, bert, cora, dan, edda, fay, hal, family_on, sheet_from_tree, sheet_from_model,
  sheet_from_links,
}

test "the answer solves its puzzle, and agrees with every remark" (number: u16) {
  puzzle = Puzzle(:squire, number)
  sheet = sheet_from_tree(puzzle.answer)
  expect judge(puzzle, sheet.branch(ada)) == :solved
  expect puzzle.evidence.gossip.all(remark => standing(remark, sheet) == :agrees)
}

test "any other tree is refused for a reason that the plain model bears out" (
  number: u16,
  seed: u16,
) {
  puzzle = Puzzle(:page, number)
  var rng = random.new(seed)
  guess = dynasty.invent_family(edit rng, :page)
  plain = model.from_tree(guess)
  match judge(puzzle, sheet_from_tree(guess).branch(ada)) {
    :solved => expect guess == puzzle.answer
    :wrong_succession(dispute) => {
      dead = puzzle.evidence.chronicle.deaths[..dispute.moment]
      expect plain.monarchs(dead).last() == dispute.claimant and not dead.has(dispute.claimant)
    }
    :against_gossip(remark) => {
      expect plain.agrees_with(puzzle.evidence.chronicle) and not plain.bears_out(remark)
    }
  }

  for remark in puzzle.evidence.gossip {
    expected: Standing = if plain.bears_out(remark) { :agrees } else { :disagrees }
    expect standing(remark, sheet_from_tree(guess)) == expected
  }
}

test "every family of five can be put on a sheet, and only the answer is accepted" {
  families = model.all_families(Level.page.size)
  for number in 1..=10 {
    puzzle = Puzzle(:page, number)
    accepted = families.filter(plain => judge_sheet(puzzle, sheet_from_model(plain)) == :solved)
    expect accepted == [model.from_tree(puzzle.answer)]
  }
}

test "an unfinished sheet gets no verdict" {
  puzzle = Puzzle(:page, 1)
  var sheet = sheet_from_tree(puzzle.answer)
  sheet.unlink(each(1..5))
  expect judge_sheet(puzzle, sheet) is none
}

test "no true remark is marked against a sheet that has no mistake" (level: Level, seed: u32) {
  var rng = random.new(seed)
  answer = dynasty.invent_family(edit rng, level)
  (plain, truths) = (model.from_tree(answer), gossip.true_remarks(answer))

  // The player finds the parents in any order, and keeps the siblings in their true order.
  var sheet = Sheet(level.size)
  for child in rng.sample(sheet.unplaced(), level.size - 1) {
    parent = plain.parent(child) else panic("only the founder has no parent")
    expect sheet.link(child, parent)
    sheet.rank(plain.children[parent].filter(sibling => sheet.parents[sibling] is not none))
    expect truths.filter(remark => standing(remark, sheet) is :disagrees) == []
  }
}

test "once everyone has a parent, a remark agrees if it's true and disagrees if it isn't" (
  level: Level,
  seed: u32,
) {
  var rng = random.new(seed)
  remarks = gossip.true_remarks(dynasty.invent_family(edit rng, level))

  // The player's tree can have any shape, even one that no dynasty has.
  var sheet = Sheet(level.size)
  var plain = Family { children: List.filled(level.size, List<Person>()) }
  var placed: List<Person> = [tree.founder]
  for child in rng.sample(sheet.unplaced(), level.size - 1) {
    parent = placed[rng.below(placed.size)]
    expect sheet.link(child, parent)
    plain.children[parent].push(child)
    placed.push(child)
  }

  for remark in remarks {
    expected: Standing = if plain.bears_out(remark) { :agrees } else { :disagrees }
    expect standing(remark, sheet) == expected
  }
}

test "a relation is tested once its two people are joined, even away from the founder" {
  aunt = Remark { subject: edda, fact: :kin_to(dan, Kinship { up: 1, down: 2 }) }
  expect standing(aunt, sheet_from_links([(dan, cora), (edda, bert)])) == :untested
  expect standing(aunt, sheet_from_links([(dan, cora), (edda, bert), (cora, bert)])) == :agrees
  expect standing(aunt, sheet_from_links([(dan, edda)])) == :disagrees
}

test "on any sheet, a remark about two people is marked as the plain model says once they're joined" (
  seed: u32,
) {
  var rng = random.new(seed)
  remarks = gossip.true_remarks(dynasty.invent_family(edit rng, :squire))
  var sheet = Sheet(Level.squire.size)
  for _ in 0..rng.below(12) { _ = sheet.link(rng.below(7), rng.below(7)) }

  plain = family_on(sheet)
  heads = sheet.people().map(person => plain.ancestors(person).last() else person)
  for remark in remarks {
    other = remark.fact.other() else continue
    expected: Standing = if heads[other] != heads[remark.subject] {
      :untested
    } else if plain.bears_out(remark) {
      :agrees
    } else {
      :disagrees
    }

    expect standing(remark, sheet) == expected
  }
}

test "a birth rank is tested once there are enough elder siblings" {
  third = Remark { subject: hal, fact: :born(2) }
  expect standing(third, sheet_from_links([])) == :untested
  expect standing(third, sheet_from_links([(bert, ada), (hal, ada)])) == :untested
  expect standing(third, sheet_from_links([(bert, ada), (hal, ada), (fay, ada)])) == :untested
  expect standing(third, sheet_from_links([(bert, ada), (fay, ada), (hal, ada)])) == :agrees
  expect standing(third, sheet_from_links([(bert, ada), (fay, ada), (dan, ada), (hal, ada)]))
    == :disagrees
}

test "on any sheet, a birth rank is marked by the count of elder siblings" {
  // Each of four people takes any parent or none. The highest number is ticked first.
  var sheet = Sheet(5)
  for child in reverse 1..5 {
    parent = each(0..5)
    if parent != child { _ = sheet.link(child, parent) }
  }

  is_finished = sheet.parents[1..].all(parent => parent is not none)
  for subject, parent in sheet.parents {
    elders = sheet.parents[subject + 1..].count(other => other == parent)
    for stated in 0..4 {
      expected: Standing = if parent is none {
        :untested
      } else if elders == stated {
        :agrees
      } else if elders > stated or is_finished {
        :disagrees
      } else {
        :untested
      }

      expect standing(Remark { subject, fact: :born(stated) }, sheet) == expected
    }
  }
}

test "being the youngest is tested once there are enough siblings" {
  last = Remark { subject: hal, fact: :youngest(2) }
  expect standing(last, sheet_from_links([])) == :untested
  expect standing(last, sheet_from_links([(hal, ada), (bert, ada)])) == :untested
  expect standing(last, sheet_from_links([(bert, ada), (hal, ada), (fay, ada)])) == :disagrees
  expect standing(last, sheet_from_links([(bert, ada), (fay, ada), (hal, ada)])) == :agrees
}

test "having no children is tested once someone has a parent or a child" {
  childless = Remark { subject: dan, fact: :childless }
  expect standing(childless, sheet_from_links([])) == :untested
  expect standing(childless, sheet_from_links([(dan, cora)])) == :agrees
  expect standing(childless, sheet_from_links([(cora, dan)])) == :disagrees
}

test "having no grandchildren is tested of the founder too, once everyone has a parent" {
  remark = Remark { subject: ada, fact: :no_grandchildren }
  var sheet = Sheet(3)
  expect sheet.link(bert, ada)
  expect standing(remark, sheet) == :untested
  expect sheet.link(cora, ada)
  expect standing(remark, sheet) == :agrees
}

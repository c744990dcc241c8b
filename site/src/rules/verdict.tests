import random
import ./dynasty
import ./model
import ./place { Kinship }
import ./samples { ada, bert, cora, dan, edda, fay, hal, sheet_for, sheet_of }

test "the answer solves its puzzle, and agrees with every remark" (number: u16) {
  puzzle = Puzzle(:squire, number)
  sheet = sheet_for(puzzle.answer)
  expect judge(puzzle, sheet.branch(ada)) == :solved
  expect puzzle.evidence.gossip.all(remark => standing(remark, sheet) == :agrees)
}

test "any other tree is refused for a reason that the plain model bears out" (
  number: u16,
  seed: u16,
) {
  puzzle = Puzzle(:page, number)
  var rng = random.new(seed)
  guess = dynasty.invent_family(edit rng, :page)
  plain = model.from_tree(guess)
  match judge(puzzle, sheet_for(guess).branch(ada)) {
    :solved => expect guess == puzzle.answer
    :wrong_succession(dispute) => {
      dead = puzzle.evidence.chronicle.deaths[..dispute.moment]
      expect plain.monarchs(dead).last() == dispute.claimant and not dead.has(dispute.claimant)
    }
    :against_gossip(remark) => {
      expect plain.agrees_with(puzzle.evidence.chronicle) and not plain.bears_out(remark)
    }
  }

  for remark in puzzle.evidence.gossip {
    expected: Standing = if plain.bears_out(remark) { :agrees } else { :disagrees }
    expect standing(remark, sheet_for(guess)) == expected
  }
}

test "a relation is tested once its two people are joined, even away from the founder" {
  aunt = Remark { subject: edda, fact: :kin_to(dan, Kinship { up: 1, down: 2 }) }
  expect standing(aunt, sheet_of([(dan, cora), (edda, bert)])) == :untested
  expect standing(aunt, sheet_of([(dan, cora), (edda, bert), (cora, bert)])) == :agrees
  expect standing(aunt, sheet_of([(dan, edda)])) == :disagrees
}

test "a birth rank is tested once there are enough siblings" {
  third = Remark { subject: hal, fact: :born(2) }
  expect standing(third, sheet_of([])) == :untested
  expect standing(third, sheet_of([(bert, ada), (hal, ada)])) == :untested
  expect standing(third, sheet_of([(bert, ada), (hal, ada), (fay, ada)])) == :disagrees
  expect standing(third, sheet_of([(bert, ada), (fay, ada), (hal, ada)])) == :agrees
}

test "having no children is tested once someone has a parent or a child" {
  childless = Remark { subject: dan, fact: :childless }
  expect standing(childless, sheet_of([])) == :untested
  expect standing(childless, sheet_of([(dan, cora)])) == :agrees
  expect standing(childless, sheet_of([(cora, dan)])) == :disagrees
}

import random
import ./dynasty
import ./level { Level }
import ./marks/remark_mark { remark_standing }
import ./marks/standing { Standing }
import ./model
import ./samples { ada, sheet_from_tree, sheet_from_model }

test "the answer solves its puzzle, and agrees with every remark" (number: u16) {
  puzzle = Puzzle(:squire, number)
  sheet = sheet_from_tree(puzzle.answer)
  expect judge(puzzle, sheet.branch(ada)) == :solved
  expect puzzle.evidence.gossip.all(remark => remark_standing(remark, sheet) == :agrees)
}

test "any other tree is refused for a reason that the plain model bears out" (
  number: u16,
  seed: u16,
) {
  puzzle = Puzzle(:page, number)
  var rng = random.new(seed)
  guess = dynasty.invent_family(edit rng, :page)
  plain = model.from_tree(guess)
  match judge(puzzle, sheet_from_tree(guess).branch(ada)) {
    :solved => expect guess == puzzle.answer
    :wrong_succession(dispute) => {
      dead = puzzle.evidence.chronicle.deaths[..dispute.moment]
      expect plain.monarchs(dead).last() == dispute.claimant and not dead.has(dispute.claimant)
    }
    :against_gossip(remark) => {
      expect plain.agrees_with(puzzle.evidence.chronicle) and not plain.bears_out(remark)
    }
  }

  for remark in puzzle.evidence.gossip {
    expected: Standing = if plain.bears_out(remark) { :agrees } else { :disagrees }
    expect remark_standing(remark, sheet_from_tree(guess)) == expected
  }
}

test "every family of five can be put on a sheet, and only the answer is accepted" {
  families = model.all_families(Level.page.size)
  for number in 1..=10 {
    puzzle = Puzzle(:page, number)
    accepted = families.filter(plain => judge_sheet(puzzle, sheet_from_model(plain)) == :solved)
    expect accepted == [model.from_tree(puzzle.answer)]
  }
}

test "an unfinished sheet gets no verdict" {
  puzzle = Puzzle(:page, 1)
  var sheet = sheet_from_tree(puzzle.answer)
  sheet.unlink(each(1..5))
  expect judge_sheet(puzzle, sheet) is none
}

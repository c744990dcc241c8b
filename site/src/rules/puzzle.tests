import ./large_model
import ./model { Family }

fn model_solutions(families: [Family], evidence: Evidence) -> List<Family> {
  families.filter(family => {
    evidence.gossip.all(remark => family.bears_out(remark))
      and family.agrees_with(evidence.chronicle)
  })
}

test "a plain count of every possible family finds the answer and nothing else" {
  set_time_limit(120s)
  for (level, puzzles, family_count) in [
    (Level.page, 100, 14 * 24),
    (Level.squire, 12, 132 * 720),
  ] {
    families = model.all_families(level.size)
    expect families.size == family_count
    for number in 1..=puzzles {
      puzzle = Puzzle(level, number)
      expect model_solutions(families, puzzle.evidence) == [model.from_tree(puzzle.answer)]
    }
  }
}

test "at Herald and Chancellor too, the plain model finds the answer and nothing else" {
  set_time_limit(120s)
  for (level, puzzles) in [(Level.herald, 100), (Level.chancellor, 15)] {
    shapes = large_model.all_shapes(level.size)
    for number in 1..=puzzles {
      puzzle = Puzzle(level, number)
      expect large_model.solutions(shapes, puzzle.evidence) == [model.from_tree(puzzle.answer)]
    }
  }
}

test "every remark is needed" {
  families = model.all_families(Level.page.size)
  for number in 1..=50 {
    evidence = Puzzle(:page, number).evidence
    for left_out in evidence.gossip {
      rest = evidence.gossip.filter(remark => remark != left_out)
      expect model_solutions(families, Evidence { ..evidence, gossip: rest }).size > 1
    }
  }
}

test "every remark is needed at the larger levels too" {
  set_time_limit(120s)
  for (level, puzzles) in [(Level.squire, 30), (Level.herald, 10), (Level.chancellor, 2)] {
    shapes = large_model.all_shapes(level.size)
    for number in 1..=puzzles {
      evidence = Puzzle(level, number).evidence
      for left_out in evidence.gossip {
        rest = evidence.gossip.filter(remark => remark != left_out)
        expect large_model.solutions(shapes, Evidence { ..evidence, gossip: rest }).size > 1
      }
    }
  }
}

test "any number gives a puzzle of its level's size, with a few scraps of gossip" (number: u32) {
  set_time_limit(120s)
  for level in [Level.page, Level.squire] { check_puzzle(level, number) }
}

test "the larger levels do too" {
  set_time_limit(120s)
  for number in 1..=20 { check_puzzle(:herald, number) }
  for number in 1..=5 { check_puzzle(:chancellor, number) }
}

test "a draw that needs too much gossip is thrown away" {
  // This number's first family needs six remarks for its five people.
  check_puzzle(:page, 640)
}

fn check_puzzle(level: Level, number: Int) {
  puzzle = Puzzle(level, number)
  (chronicle, family) = (puzzle.evidence.chronicle, model.from_tree(puzzle.answer))
  expect chronicle.roll().sorted() == List.filled_by(level.size, person => person)
  expect chronicle.reigns().size == level.size - level.uncrowned
  expect family.agrees_with(chronicle)
  expect puzzle.evidence.gossip.all(remark => family.bears_out(remark))
  expect 1 <= puzzle.evidence.gossip.size <= level.max_remarks
}

test "a remark means the same to the plain model, whether it's true or false" (
  one: u16,
  other: u16,
) {
  var rng = random.stream(one, other)
  (spoken_of, judged) =
    (dynasty.invent_family(edit rng, :herald), dynasty.invent_family(edit rng, :herald))

  family = model.from_tree(judged)
  for remark in gossip.true_remarks(spoken_of) {
    expect remark.fits(judged) == family.bears_out(remark)
  }
}

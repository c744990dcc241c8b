import ./level { Level }
import ./model
import ./puzzle { Puzzle }

test "the count matches trying every family" {
  set_time_limit(120s)
  for (level, puzzles) in [(Level.page, 40), (Level.squire, 6)] {
    families = model.all_families(level.size)
    for number in 1..=puzzles {
      chronicle = Puzzle(level, number).evidence.chronicle
      expect count_trees(chronicle) == families.count(family => family.agrees_with(chronicle))
    }
  }
}

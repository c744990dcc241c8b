import ./large_model
import ./level { Level }
import ./model
import ./puzzle { Puzzle }
import ./search { Evidence }

test "the count matches trying every family" {
  set_time_limit(120s)
  for (level, puzzles) in [(Level.page, 40), (Level.squire, 6)] {
    families = model.all_families(level.size)
    for number in 1..=puzzles {
      chronicle = Puzzle(level, number).evidence.chronicle
      expect count_trees(chronicle) == families.count(family => family.agrees_with(chronicle))
    }
  }
}

test "it matches the plain model at Herald too" {
  set_time_limit(120s)
  shapes = large_model.all_shapes(Level.herald.size)
  for number in 1..=3 {
    chronicle = Puzzle(:herald, number).evidence.chronicle
    expect count_trees(chronicle)
      == large_model.solutions(shapes, Evidence { chronicle, gossip: [] }).size
  }
}

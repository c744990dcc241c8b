import ./samples { ada, bert, cora, dan, edda, fay, hal, family }

test "a place is the birth ranks on the way down from the founder" {
  places: List<Place> = [[], [0], [0, 0], [0, 0, 0], [0, 1], [1], [1, 0], [2]]
  expect family().map(seat => seat.place) == places
}

test "everyone but the founder has a parent" {
  parents: List<Person?> = [none, ada, bert, cora, bert, ada, fay, ada]
  expect List.filled_by(8, person => parent_of(family(), person)) == parents
}

test "children are listed eldest first" {
  expect children_of(family(), ada) == [bert, fay, hal]
  expect children_of(family(), bert) == [cora, edda] and children_of(family(), dan) == []
}

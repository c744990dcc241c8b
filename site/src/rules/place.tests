test "kinship counts up to the shared ancestor, and down again" {
  expect kinship([], [0, 1]) == Kinship { up: 0, down: 2 }
  expect kinship([2], [0, 0, 0]) == Kinship { up: 1, down: 3 }
  expect kinship([0, 1], [1, 1]) == Kinship { up: 2, down: 2 }
  expect kinship([0, 1, 0], [0]) == Kinship { up: 2, down: 0 }
}

test "nobody is their own ancestor" (place: Place) {
  expect not is_ancestor(place, place) and not is_parent(place, place)
}

test "only the children of one parent are siblings" {
  expect is_elder_sibling([1, 0], [1, 2])
  expect not is_elder_sibling([1, 2], [1, 0])
  expect not is_elder_sibling([0, 0], [1, 1])
  expect not is_elder_sibling([], [])
}

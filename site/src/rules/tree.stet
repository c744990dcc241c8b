// A family tree, written out as its line of succession.
import ./place {
  Place, comes_straight_after, has_better_claim, is_elder_sibling, is_parent, next_place,
}

// The members of a family are numbered from 0.
pub type Person = Int
pub const founder = 0

pub spec fn has_no_repeats(people: [Person]) -> Bool {
  every at in 0..people.size {
    every before in 0..at { people[before] != people[at] }
  }
}

pub data Seat { person: Person, place: Place }

// Everyone in the family, from the best claim to the worst.
pub type Tree = List<Seat>

// A tree seats each of `size` people once. It starts at the founder, and leaves no gaps.
pub spec fn is_tree(tree: [Seat], size: Int) -> Bool {
  tree.size == size >= 1
    and tree[0].person == founder
    and tree[0].place.is_empty()
    and (every at in 0..size { 0 <= tree[at].person < size })
    and (every at in 0..size {
      every before in 0..at { tree[before].person != tree[at].person }
    })
    and (every person in 0..size {
      any seat in tree { seat.person == person }
    })
    and has_no_gaps(tree)
}

pub spec fn has_no_gaps(seats: [Seat]) -> Bool {
  every at in 1..seats.size { comes_straight_after(seats[at - 1].place, seats[at].place) }
}

pub fn founder_alone() -> Tree { [Seat { person: founder, place: [] }] }

// Adds a person at the end of the line of succession. The founder's children are generation 1.
pub fn append(edit tree: Tree, person: Person, generation: Int) {
  require tree.size >= 1

  tree.push(Seat { person, place: next_place(tree[tree.size - 1].place, generation) })
}

pub fn position_of(tree: [Seat], person: Person) -> Int? {
  tree.find_where(seat => seat.person == person)
}

pub fn seat_of(tree: [Seat], person: Person) -> read Seat? {
  tree.first_where(seat => seat.person == person)
}

pub spec fn is_child_in(tree: [Seat], child: Person, parent: Person) -> Bool {
  any one in tree {
    any other in tree {
      one.person == parent and other.person == child and is_parent(one.place, other.place)
    }
  }
}

pub spec fn is_elder_in(tree: [Seat], elder: Person, younger: Person) -> Bool {
  any one in tree {
    any other in tree {
      one.person == elder and other.person == younger and is_elder_sibling(one.place, other.place)
    }
  }
}

// This is `position_of` for proofs. It gives the tree's size for someone who isn't in it.
pub spec fn position_in(tree: [Seat], person: Person) -> Int {
  opaque

  claim 0 <= result <= tree.size and (result == tree.size or tree[result].person == person)
  claim every at in 0..result { tree[at].person != person }

  tree.find_where(seat => seat.person == person) else tree.size
}

// Whether the first comes before the second in a whole tree's order of succession.
pub spec fn law_puts_ahead(tree: [Seat], ahead: Person, behind: Person) -> Bool {
  position_in(tree, ahead) < position_in(tree, behind) < tree.size
}

pub fn parent_of(tree: [Seat], person: Person) -> Person? {
  claim if is_tree(tree, tree.size) {
    every parent: Person { (result == parent) == is_child_in(tree, person, parent) }
  }

  prove every at in 0..tree.size {
    every before in 0..at {
      if has_no_gaps(tree) { tree[before].place != tree[at].place }
    }
  } by {
    has_its_own_place(tree, before, at)
  }

  child = try seat_of(tree, person)
  tree.first_where(seat => is_parent(seat.place, child.place))?.person
}

// Whether this list has all of a parent's children, eldest first, and nobody else.
pub spec fn is_brood_in(family: [Seat], parent: Person, brood: [Person]) -> Bool {
  (every child in brood { is_child_in(family, child, parent) })
    and (every child in 0..family.size {
      not is_child_in(family, child, parent) or brood.has(child)
    })
    and (every at in 0..brood.size {
      every before in 0..at { is_elder_in(family, brood[before], brood[at]) }
    })
}

// Lists them eldest first.
pub fn children_of(family: [Seat], parent: Person) -> List<Person> {
  proved require is_tree(family, family.size)
  claim is_brood_in(family, parent, result)

  prove every at in 0..family.size {
    every before in 0..at {
      if is_child_in(family, family[before].person, parent)
          and is_child_in(family, family[at].person, parent) {
        is_elder_in(family, family[before].person, family[at].person)
      }
    }
  } by {
    siblings_are_in_order(family, parent, before, at)
  }

  family.map(seat => seat.person).filter(child => parent_of(family, child) == parent)
}

// Whoever is earlier in a tree's list has the better claim by law.
pub proof fn is_in_order_of_claim(tree: [Seat], earlier: Int, later: Int) {
  require has_no_gaps(tree) and 0 <= earlier < later < tree.size
  claim has_better_claim(tree[earlier].place, tree[later].place)

  (previous, last) = (tree[later - 1].place, tree[later].place)
  if earlier < later - 1 {
    is_in_order_of_claim(tree, earlier, later - 1)

    // Each is ahead of the next, and being ahead carries along the line.
    place.better_claims_chain(tree[earlier].place, previous, last)
  }
}

pub spec fn place_in(tree: [Seat], person: Person) -> [Int] {
  seat = tree.get(position_in(tree, person)) else return []
  seat.place
}

pub proof fn better_claim_is_ahead(tree: [Seat], one: Person, other: Person) {
  require has_no_gaps(tree)
    and position_in(tree, one) < tree.size
    and position_in(tree, other) < tree.size
  require has_better_claim(place_in(tree, one), place_in(tree, other))
  claim law_puts_ahead(tree, one, other)

  if position_in(tree, other) < position_in(tree, one) {
    is_in_order_of_claim(tree, position_in(tree, other), position_in(tree, one))
  }
}

pub proof fn has_its_own_place(tree: [Seat], one: Int, other: Int) {
  require has_no_gaps(tree) and 0 <= one < tree.size and 0 <= other < tree.size and one != other
  claim tree[one].place != tree[other].place

  is_in_order_of_claim(tree, min(one, other), max(one, other))
}

pub proof fn has_no_negative_rank(tree: [Seat], at: Int) {
  require is_tree(tree, tree.size) and 0 <= at < tree.size
  claim every rank in tree[at].place { rank >= 0 }

  if at > 0 { has_no_negative_rank(tree, at - 1) }
}

// Everyone but the founder has exactly one parent. That parent is earlier in the list, so no chain
// of parents can come back round to where it began.
pub proof fn has_exactly_one_parent(tree: [Seat], size: Int, child: Int) {
  require is_tree(tree, size) and 0 < child < size
  claim any parent in 0..child { is_parent(tree[parent].place, tree[child].place) }
  claim every one in 0..size {
    every other in 0..one {
      not (is_parent(tree[one].place, tree[child].place)
        and is_parent(tree[other].place, tree[child].place))
    }
  }

  seats_every_ancestor(tree, size, child, tree[child].place.size - 1)
  prove every one in 0..size {
    every other in 0..one { has_better_claim(tree[other].place, tree[one].place) }
  } by {
    is_in_order_of_claim(tree, other, one)
  }
}

pub proof fn has_one_parent(family: [Seat], child: Person, one: Person, other: Person) {
  require is_tree(family, family.size)
    and is_child_in(family, child, one)
    and is_child_in(family, child, other)
  claim one == other

  at = position_of(family, child) else return
  has_exactly_one_parent(family, family.size, at)
}

pub proof fn siblings_are_in_order(family: [Seat], parent: Person, earlier: Int, later: Int) {
  require is_tree(family, family.size) and 0 <= earlier < later < family.size
  require is_child_in(family, family[earlier].person, parent)
    and is_child_in(family, family[later].person, parent)
  claim is_elder_in(family, family[earlier].person, family[later].person)

  is_in_order_of_claim(family, earlier, later)
}

proof fn seats_every_ancestor(tree: [Seat], size: Int, at: Int, generation: Int) {
  require is_tree(tree, size) and 0 <= at < size and 0 <= generation < tree[at].place.size
  claim any ancestor in 0..at { tree[ancestor].place == tree[at].place[..generation] }

  if generation < tree[at - 1].place.size { seats_every_ancestor(tree, size, at - 1, generation) }
}

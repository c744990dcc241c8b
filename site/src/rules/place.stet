// Where someone stands in a family, and what that makes them to anyone else.

// A place is the way down from the founder, as a birth rank for each generation, where the eldest
// child is 0. So the founder is [], and [1, 0] is the eldest child of the founder's second child.
pub type Place = List<Int>

// How one person is related to another. Their nearest shared ancestor is `up` generations above the
// first, and the second is `down` generations below that ancestor. So an aunt is 1 up and 2 down.
pub data Kinship { up: Int, down: Int }

pub fn kinship(place: [Int], other: [Int]) -> Kinship {
  shared = place.common_prefix(other).size
  Kinship { up: place.size - shared, down: other.size - shared }
}

pub fn is_ancestor(place: [Int], other: [Int]) -> Bool {
  place.size < other.size and other.starts_with(place)
}

pub fn is_parent(place: [Int], other: [Int]) -> Bool {
  place.size + 1 == other.size and other.starts_with(place)
}

pub fn is_elder_sibling(place: [Int], other: [Int]) -> Bool {
  kinship(place, other) == Kinship { up: 1, down: 1 }
    and place[place.size - 1] < other[other.size - 1]
}

// This is the law of the kingdom. An ancestor comes before their descendants, and where two
// branches part, all of the elder sibling's comes before any of the younger's.
pub spec fn has_better_claim(place: [Int], other: [Int]) -> Bool {
  any fork in 0..=place.size { parts_ahead_at(fork, place, other) }
}

pub spec fn parts_ahead_at(fork: Int, place: [Int], other: [Int]) -> Bool {
  0 <= fork <= place.size
    and fork < other.size
    and (every at in 0..fork { place[at] == other[at] })
    and (fork == place.size or place[fork] < other[fork])
}

// Whoever comes straight after someone in the line of succession is either their eldest child, or
// the next sibling of them or of one of their ancestors.
pub spec fn comes_straight_after(previous: [Int], place: [Int]) -> Bool {
  last = place.size - 1
  0 <= last <= previous.size
    and (every at in 0..last { place[at] == previous[at] })
    and place[last] == (if last == previous.size { 0 } else { previous[last] + 1 })
}

// Returns the one place in this generation that can come straight after `previous`.
pub fn next_place(previous: [Int], generation: Int) -> Place {
  require 1 <= generation <= previous.size + 1
  claim result.size == generation and comes_straight_after(previous, result)

  var place = previous[..generation - 1].list()
  place.push(if generation > previous.size { 0 } else { previous[generation - 1] + 1 })
  place
}

pub proof fn better_claims_chain(first: [Int], second: [Int], third: [Int]) {
  require has_better_claim(first, second) and has_better_claim(second, third)
  claim has_better_claim(first, third)
}

// Whether this is the head's own place, or a descendant's.
pub spec fn is_within(place: [Int], head: [Int]) -> Bool {
  head.size <= place.size and every at in 0..head.size { place[at] == head[at] }
}

pub proof fn ancestors_come_first(place: [Int], other: [Int]) {
  require is_within(other, place) and place.size < other.size
  claim has_better_claim(place, other)
}

pub proof fn elder_branches_come_first(elder: [Int], younger: [Int], place: [Int], other: [Int]) {
  require elder.size == younger.size and parts_ahead_at(elder.size - 1, elder, younger)
  require is_within(place, elder) and is_within(other, younger)
  claim has_better_claim(place, other)
}

// A child is one step further than their parent from anyone outside the child's own branch.
pub proof fn is_a_step_further(parent: [Int], child: [Int], other: [Int]) {
  require is_parent(parent, child) and not other.starts_with(child)
  claim kinship(child, other).up == kinship(parent, other).up + 1
  claim kinship(child, other).down == kinship(parent, other).down
}

pub proof fn kinship_tells_descent(place: [Int], other: [Int]) {
  spec kin = kinship(place, other)
  claim is_ancestor(place, other) == (kin.up == 0 and kin.down > 0)
  claim is_ancestor(other, place) == (kin.down == 0 and kin.up > 0)
  claim other.size - place.size == kin.down - kin.up
}

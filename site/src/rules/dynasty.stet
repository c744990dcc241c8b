// Invents a family, and the order in which its members die.
import random { Rng }
import ./chronicle { can_die_in_turn }
import ./level { Level }
import ./place
import ./tree { Person, Seat, Tree, has_no_repeats, is_tree }

// These keep a family readable when it's drawn, and its relations within everyday words.
const max_generation = 4
const max_children = 4

pub fn invent_family(edit rng: Rng, level: Level) -> Tree {
  claim is_tree(result, level.size)

  // The numbers are shuffled so that they say nothing about the line of succession.
  var people = List.filled_by(level.size - 1, at => at + 1)
  prove every person in 1..level.size { people[person - 1] == person and people.has(person) }
  rng.shuffle(edit people)
  loop {
    family = grow(edit rng, people)
    if is_well_shaped(family) { return family }
  }
}

fn grow(edit rng: Rng, people: [Person]) -> Tree {
  proved require every person in people { 1 <= person <= people.size }
  proved require every at in 0..people.size {
    every before in 0..at { people[before] != people[at] }
  }

  proved require every person in 1..=people.size { people.has(person) }
  claim is_tree(result, people.size + 1)

  var family = tree.founder_alone()
  for seated, person in people {
    invariant family.size == seated + 1 and family[0] == Seat { person: tree.founder, place: [] }
    invariant every at in 0..seated { family[at + 1].person == people[at] }

    deepest = min(family[family.size - 1].place.size + 1, max_generation)
    tree.append(edit family, person, 1 + rng.below(deepest))
  }

  family
}

// A good family has several branches, and is neither a chain nor a single brood.
fn is_well_shaped(family: [Seat]) -> Bool {
  childless =
    family.count(seat => not family.any(other => place.is_parent(seat.place, other.place)))
  family.any(seat => seat.place == [1])
    and family.any(seat => seat.place.size >= (if family.size < 7 { 2 } else { 3 }))
    and family.all(seat => (seat.place.last() else 0) < max_children)
    and family.size / 3 < childless <= (family.size + 1) / 2
}

// Each monarch but the last dies in turn. Everyone else dies in some reign before their own would
// have come, unless they're behind the last monarch, when they may live on.
pub fn invent_deaths(edit rng: Rng, family: [Seat], level: Level) -> List<Person> {
  proved require is_tree(family, family.size)
  claim can_die_in_turn(result, family.size)

  line = family.map(seat => seat.person)
  uncrowned = rng.sample(line[1..], level.uncrowned)
  monarchs = line.filter(person => not uncrowned.has(person))
  prove can_die_in_turn(uncrowned + monarchs, family.size)

  var deaths_by_reign = List.filled(monarchs.size, List<Person>())
  for at, person in uncrowned {
    invariant deaths_by_reign.size == monarchs.size and shares_out(deaths_by_reign, uncrowned[..at])

    prove not uncrowned[..at].has(person)
    prove shares_out(deaths_by_reign, uncrowned[..at + 1])
    prove every group in deaths_by_reign { not group.has(person) }
    position = tree.position_of(family, person) else panic("the uncrowned come from this family")
    last_chance = line[..position].count(ahead => monarchs.has(ahead)) - 1
    reign = max(0, last_chance - rng.below(3))
    if reign < monarchs.size - 1 { deaths_by_reign[reign].push(person) }
  }

  for reign in 0..monarchs.size - 1 {
    invariant deaths_by_reign.size == monarchs.size
      and shares_out(deaths_by_reign, uncrowned + monarchs[..reign])

    deaths_by_reign[reign].push(monarchs[reign])
  }

  proof joins_without_repeats(deaths_by_reign, uncrowned + monarchs)
  deaths_by_reign.flatten()
}

// Whether the groups have only these people, and none of them twice.
spec fn shares_out(groups: [List<Person>], people: [Person]) -> Bool {
  every at, group in groups {
    has_no_repeats(group) and every person in group {
      people.has(person) and every before in 0..at { not groups[before].has(person) }
    }
  }
}

proof fn joins_without_repeats(groups: [List<Person>], people: [Person]) {
  require shares_out(groups, people)
  claim has_no_repeats(groups.flat_map(group => group))
  claim every person in groups.flat_map(group => group) { people.has(person) }
  claim every person in groups.flat_map(group => group) {
    any group in groups { group.has(person) }
  }

  if groups.size > 0 { joins_without_repeats(groups[..groups.size - 1], people) }
}

// Why `Sheet.branch` gives the tree that's on the sheet. Each person's place can be read from the
// sheet alone, and the branch seats them there.
part of sheet

// Counts someone's elder siblings.
pub spec fn birth_rank_on(sheet: Sheet, child: Person) -> Int {
  opaque

  claim result >= 0

  range_list(0, sheet.parents.size).count(other => is_elder(sheet, other, child))
}

pub proof fn brood_is_ranked(sheet: Sheet, parent: Person, brood: [Person], at: Int) {
  require is_brood(sheet, parent, brood) and 0 <= at < brood.size
  claim birth_rank_on(sheet, brood[at]) == at

  elders = range_list(0, sheet.parents.size).filter(other => is_elder(sheet, other, brood[at]))
  prove every elder in elders { is_elder(sheet, elder, brood[at]) and brood.has(elder) }
  prove every elder in brood[..at] {
    range_list(0, sheet.parents.size)[elder] == elder and elders.has(elder)
  }

  same_count(elders, brood[..at])
}

proof fn same_count(one: [Int], other: [Int]) {
  require one.all_distinct(it => it) and other.all_distinct(it => it)
  require (every it in one { other.has(it) }) and (every it in other { one.has(it) })
  claim one.size == other.size

  pigeonhole(one, it => it, other)
  pigeonhole(other, it => it, one)
}

proof fn elders_rank_first(sheet: Sheet, elder: Person, younger: Person) {
  require is_elder(sheet, elder, younger)
  claim birth_rank_on(sheet, elder) < birth_rank_on(sheet, younger)

  everyone = range_list(0, sheet.parents.size)
  ahead = everyone.filter(other => is_elder(sheet, other, elder))
  pigeonhole(ahead + [elder], it => it, everyone.filter(other => is_elder(sheet, other, younger)))
}

// This is the way down to someone from their earliest known ancestor.
pub spec fn place_on(sheet: Sheet, person: Person) -> List<Int> {
  require 0 <= person < sheet.parents.size
  decreases sheet.generations[person]
  claim result.size == sheet.generations[person]

  parent = sheet.parents[person] else return []
  place_on(sheet, parent) + [birth_rank_on(sheet, person)]
}

pub spec fn has_seat(seats: [Seat], person: Person) -> Bool {
  any seat in seats { seat.person == person }
}

// Whether these are the first few in the branch of someone who has no parent, each in their own
// place.
pub spec fn is_begun(sheet: Sheet, seats: [Seat]) -> Bool {
  seats.size >= 1
    and (every seat in seats { 0 <= seat.person < sheet.parents.size })
    and sheet.parents[seats[0].person] is none
    and (every seat in seats { seat.place == place_on(sheet, seat.person) })
    and (every seat in seats { sheet.is_in_branch_of(seat.person, seats[0].person) })
    and has_no_gaps(seats)
}

// Whether they're the whole of that branch.
pub spec fn is_branch(sheet: Sheet, head: Person, seats: [Seat]) -> Bool {
  is_begun(sheet, seats) and seats[0].person == head and every person in 0..sheet.parents.size {
    if sheet.is_in_branch_of(person, head) { has_seat(seats, person) }
  }
}

proof fn descends_through_a_child(sheet: Sheet, person: Person, ancestor: Person, brood: [Person]) {
  require is_brood(sheet, ancestor, brood)
  require 0 <= person < sheet.parents.size and 0 <= ancestor < sheet.parents.size
  require descends(sheet, person, ancestor)
  decreases sheet.generations[person]
  claim any child in brood { sheet.is_in_branch_of(person, child) }

  parent = sheet.parents[person] else return
  if parent != ancestor { descends_through_a_child(sheet, parent, ancestor, brood) }
}

proof fn no_two_share_a_place(sheet: Sheet, head: Person, one: Person, other: Person) {
  require 0 <= head < sheet.parents.size and sheet.parents[head] is none
  require 0 <= one < sheet.parents.size and sheet.is_in_branch_of(one, head)
  require 0 <= other < sheet.parents.size and sheet.is_in_branch_of(other, head)
  decreases sheet.generations[one]
  claim if place_on(sheet, one) == place_on(sheet, other) { one == other }

  parent = sheet.parents[one] else return
  other_parent = sheet.parents[other] else return
  no_two_share_a_place(sheet, head, parent, other_parent)

  // Of two siblings, whichever is the elder has the lower rank.
  if is_elder(sheet, one, other) { elders_rank_first(sheet, one, other) }
  if is_elder(sheet, other, one) { elders_rank_first(sheet, other, one) }
}

proof fn branch_shows_the_sheet(sheet: Sheet, head: Person, seats: [Seat]) {
  require is_branch(sheet, head, seats)
  claim shows(sheet, seats)

  // A place is the parent's place and then a birth rank, so it shows both.
  prove every one in seats {
    every other in seats {
      is_parent(one.place, other.place) == (sheet.parents[other.person] == one.person)
        and is_elder_sibling(one.place, other.place) == is_elder(sheet, one.person, other.person)
    }
  } by {
    places_show_parents(sheet, head, one, other)
    places_show_elders(sheet, head, one, other)
  }
}

spec fn is_seated(sheet: Sheet, head: Person, seat: Seat) -> Bool {
  0 <= head < sheet.parents.size
    and sheet.parents[head] is none
    and 0 <= seat.person < sheet.parents.size
    and sheet.is_in_branch_of(seat.person, head)
    and seat.place == place_on(sheet, seat.person)
}

proof fn places_show_parents(sheet: Sheet, head: Person, one: Seat, other: Seat) {
  require is_seated(sheet, head, one) and is_seated(sheet, head, other)
  claim is_parent(one.place, other.place) == (sheet.parents[other.person] == one.person)

  parent = sheet.parents[other.person] else return
  no_two_share_a_place(sheet, head, parent, one.person)
}

proof fn places_show_elders(sheet: Sheet, head: Person, one: Seat, other: Seat) {
  require is_seated(sheet, head, one) and is_seated(sheet, head, other)
  claim is_elder_sibling(one.place, other.place) == is_elder(sheet, one.person, other.person)

  parent = sheet.parents[one.person] else return
  other_parent = sheet.parents[other.person] else return
  no_two_share_a_place(sheet, head, parent, other_parent)

  // Either of two siblings may be the elder.
  if is_elder(sheet, one.person, other.person) {
    elders_rank_first(sheet, one.person, other.person)
  }

  if is_elder(sheet, other.person, one.person) {
    elders_rank_first(sheet, other.person, one.person)
  }
}

proof fn all_descend_from_the_founder(sheet: Sheet, person: Person) {
  require is_complete(sheet) and 0 <= person < sheet.parents.size
  decreases sheet.generations[person]
  claim sheet.is_in_branch_of(person, founder)

  if sheet.parents[person] is some(parent) { all_descend_from_the_founder(sheet, parent) }
}

proof fn branch_is_a_tree(sheet: Sheet, seats: [Seat]) {
  require is_complete(sheet) and is_branch(sheet, founder, seats)
  claim is_tree(seats, sheet.parents.size)

  prove every person in 0..sheet.parents.size { has_seat(seats, person) } by {
    all_descend_from_the_founder(sheet, person)
  }

  prove every at in 0..seats.size {
    every before in 0..at { seats[before].person != seats[at].person }
  } by {
    tree.is_in_order_of_claim(seats, before, at)
  }

  // Everyone has a seat and nobody has two, so there are as many seats as people.
  pigeonhole_in_range(seats, seat => seat.person, 0, sheet.parents.size)
  pigeonhole(range_list(0, sheet.parents.size), person => person, seats.map(seat => seat.person))
}

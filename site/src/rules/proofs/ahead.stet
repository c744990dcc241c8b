// Why whoever a sheet puts ahead has the better claim, unless the sheet has a mistake.
part of sheet

pub proof fn is_never_ahead_both_ways(sheet: Sheet, one: Person, other: Person) {
  require sheet_puts_ahead(sheet, one, other)
  claim not sheet_puts_ahead(sheet, other, one)

  has_the_better_place(sheet, one, other)
  if sheet_puts_ahead(sheet, other, one) { has_the_better_place(sheet, other, one) }
}

proof fn has_the_better_place(sheet: Sheet, one: Person, other: Person) {
  require 0 <= one < sheet.parents.size and 0 <= other < sheet.parents.size
  require sheet_puts_ahead(sheet, one, other)
  claim has_better_claim(place_on(sheet, one), place_on(sheet, other))

  if descends(sheet, other, one) {
    // An ancestor's place is the start of their descendant's.
    starts_at_the_head(sheet, other, one)
    place.ancestors_come_first(place_on(sheet, one), place_on(sheet, other))
    return
  }

  prove every elder in 0..sheet.parents.size {
    every younger in 0..sheet.parents.size {
      if parts_at(sheet, elder, younger, one, other) {
        has_better_claim(place_on(sheet, one), place_on(sheet, other))
      }
    }
  } by {
    // Each place starts with a sibling's, and those two differ only in their last rank.
    starts_at_the_head(sheet, one, elder)
    starts_at_the_head(sheet, other, younger)
    elders_rank_first(sheet, elder, younger)
    place.elder_branches_come_first(
      place_on(sheet, elder),
      place_on(sheet, younger),
      place_on(sheet, one),
      place_on(sheet, other),
    )
  }
}

proof fn starts_at_the_head(sheet: Sheet, person: Person, head: Person) {
  require 0 <= person < sheet.parents.size and 0 <= head < sheet.parents.size
  require sheet.is_in_branch_of(person, head)
  decreases sheet.generations[person]
  claim place.is_within(place_on(sheet, person), place_on(sheet, head))

  if person == head { return }
  parent = sheet.parents[person] else return
  starts_at_the_head(sheet, parent, head)
}

// Once everyone has a parent, any two people are in some order.
pub proof fn one_is_ahead(sheet: Sheet, one: Person, other: Person) {
  require is_complete(sheet) and one != other
  require 0 <= one < sheet.parents.size and 0 <= other < sheet.parents.size
  decreases (sheet.generations[one] + sheet.generations[other], sheet.generations[other])
  claim sheet_puts_ahead(sheet, one, other) or sheet_puts_ahead(sheet, other, one)

  if sheet.generations[one] < sheet.generations[other] {
    one_is_ahead(sheet, other, one)
    return
  }

  parent = sheet.parents[one] else return
  if parent == other { return }
  if sheet.parents[other] == parent {
    prove forks_at(sheet, parent, one, other) or forks_at(sheet, parent, other, one)
    return
  }

  one_is_ahead(sheet, parent, other)
  prove every fork in 0..sheet.parents.size {
    if forks_at(sheet, fork, parent, other) { forks_at(sheet, fork, one, other) }
  }

  prove every fork in 0..sheet.parents.size {
    if forks_at(sheet, fork, other, parent) { forks_at(sheet, fork, other, one) }
  }
}

pub proof fn is_truly_ahead(sheet: Sheet, answer: [Seat], one: Person, other: Person) {
  require has_no_mistake(sheet, answer) and sheet_puts_ahead(sheet, one, other)
  claim law_puts_ahead(answer, one, other)

  if descends(sheet, other, one) {
    ticks_are_right(sheet, answer, other)
    ancestor_is_truly_ahead(sheet, answer, one, other)
    return
  }

  prove every elder in 0..sheet.parents.size {
    every younger in 0..sheet.parents.size {
      if parts_at(sheet, elder, younger, one, other) { law_puts_ahead(answer, one, other) }
    }
  } by {
    elder_branch_is_truly_ahead(sheet, answer, elder, younger, one, other)
  }
}

proof fn ancestor_is_truly_ahead(sheet: Sheet, answer: [Seat], one: Person, other: Person) {
  require is_tree(answer, sheet.parents.size) and has_right_ticks(sheet, answer)
  require 0 <= one < sheet.parents.size and 0 <= other < sheet.parents.size
  require descends(sheet, other, one)
  claim law_puts_ahead(answer, one, other)

  is_truly_in_branch(sheet, answer, other, one)
  place.ancestors_come_first(tree.place_in(answer, one), tree.place_in(answer, other))
  tree.better_claim_is_ahead(answer, one, other)
}

pub proof fn elder_branch_is_truly_ahead(
  sheet: Sheet,
  answer: [Seat],
  elder: Person,
  younger: Person,
  one: Person,
  other: Person,
) {
  require parts_at(sheet, elder, younger, one, other) and has_no_mistake_about(sheet, answer, elder)
  claim law_puts_ahead(answer, one, other)

  ticks_are_right(sheet, answer, elder)
  is_truly_in_branch(sheet, answer, one, elder)
  is_truly_in_branch(sheet, answer, other, younger)
  prove is_elder_sibling(
    answer[position_in(answer, elder)].place,
    answer[position_in(answer, younger)].place,
  )
  tree.better_claim_is_ahead(answer, one, other)
}

proof fn is_truly_in_branch(sheet: Sheet, answer: [Seat], person: Person, head: Person) {
  require is_tree(answer, sheet.parents.size) and has_right_ticks(sheet, answer)
  require 0 <= person < sheet.parents.size and 0 <= head < sheet.parents.size
  require sheet.is_in_branch_of(person, head)
  decreases sheet.generations[person]
  claim position_in(answer, person) < answer.size and position_in(answer, head) < answer.size
  claim place.is_within(tree.place_in(answer, person), tree.place_in(answer, head))
  claim person == head or tree.place_in(answer, person).size > tree.place_in(answer, head).size

  if person == head { return }
  parent = sheet.parents[person] else return
  is_truly_in_branch(sheet, answer, parent, head)
}

proof fn ticks_are_right(sheet: Sheet, answer: [Seat], person: Person) {
  require has_no_mistake_about(sheet, answer, person)
  claim has_right_ticks(sheet, answer)

  prove every child, choice in sheet.parents {
    if choice is some(parent) { is_child_in(answer, child, parent) }
  } by {
    above = position_in(answer, choice else founder)
    prove is_parent(answer[above].place, answer[position_in(answer, child)].place)
  }
}

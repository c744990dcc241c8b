// The player's working sheet: who was whose parent, and the order of siblings.
import json { Json }
import ./place { has_better_claim, is_elder_sibling, is_parent }
import ./tree {
  Person, Seat, Tree, founder, has_no_gaps, has_no_repeats, is_child_in, is_tree, law_puts_ahead,
  position_in,
}

part ahead, proofs/ahead, proofs/branch, proofs/one_tree

pub data Link { child: Person, parent: Person }
pub Link is Json

// The first three lists have an item for each person. `generations` counts their known ancestors,
// and of two siblings, the one with the lower number in `births` is the elder. `line` is the line
// of succession as it's saved, and only makes sense beside a chronicle, so read it with `line_on`.
pub type Sheet {
  pub readonly parents: List<Person?>,
  generations: List<Size>,
  births: List<Int>,
  pub readonly ruled_out: List<Link>,
  pub readonly line: List<Person> = [],
}
  claim @parents.size >= 1 and @generations.size == @parents.size and @births.size == @parents.size
  claim @parents[founder] is none
  // A child is a generation below their parent, which is why there can be no loops.
  claim every child, choice in @parents {
    match choice {
      some(parent) =>
        0 <= parent < @parents.size and @generations[child] == @generations[parent] + 1
      none => @generations[child] == 0
    }
  }

pub Sheet is Json

pub fn Sheet.new(size: Int) -> Sheet {
  require size >= 1
  claim result.parents.size == size and result.is_blank()

  Sheet {
    parents: List<Person?>.filled(size, none),
    generations: List<Size>.filled(size, 0),
    births: List.filled(size, 0),
    ruled_out: [],
  }
}

// A sheet on which everything has been rubbed out is blank too, though it needn't equal a new one.
pub fn Sheet.is_blank(self) -> Bool {
  claim result
    == (@ruled_out.is_empty() and @line.is_empty() and every choice in @parents { choice is none })

  @parents.all(parent => parent is none) and @ruled_out.is_empty() and @line.is_empty()
}

pub fn Sheet.people(self) -> List<Person> { List.filled_by(@parents.size, person => person) }

// Counts this person's known ancestors.
pub fn Sheet.generation(self, person: Person) -> Size { @generations[person] }

pub spec fn descends(sheet: Sheet, person: Person, ancestor: Person) -> Bool {
  require 0 <= person < sheet.parents.size and 0 <= ancestor < sheet.parents.size
  decreases sheet.generations[person]
  claim if result { sheet.generations[ancestor] < sheet.generations[person] }

  parent = sheet.parents[person] else return false
  parent == ancestor or descends(sheet, parent, ancestor)
}

pub proof fn nobody_is_their_own_ancestor(sheet: Sheet, person: Person) {
  require 0 <= person < sheet.parents.size
  claim not descends(sheet, person, person)
}

// Whether these two have the same parent, and the first is ranked ahead of the second.
pub spec fn is_elder(sheet: Sheet, person: Person, other: Person) -> Bool {
  0 <= person < sheet.parents.size
    and 0 <= other < sheet.parents.size
    and sheet.parents[person] is not none
    and sheet.parents[person] == sheet.parents[other]
    and (sheet.births[person] < sheet.births[other]
      or (sheet.births[person] == sheet.births[other] and person < other))
}

// Whether this list has all of a parent's children, and nobody else.
pub spec fn are_the_children(sheet: Sheet, parent: Person, people: [Person]) -> Bool {
  (every child in people {
    0 <= child < sheet.parents.size and sheet.parents[child] == parent
  }) and (every child, choice in sheet.parents { choice != parent or people.has(child) })
}

// Whether it also has them eldest first.
pub spec fn is_brood(sheet: Sheet, parent: Person, brood: [Person]) -> Bool {
  are_the_children(sheet, parent, brood)
    and (every at in 0..brood.size {
      every before in 0..at { is_elder(sheet, brood[before], brood[at]) }
    })
}

// So the claims about who is elder settle the whole of each list that the player sees.
pub proof fn has_one_brood(sheet: Sheet, parent: Person, one: [Person], other: [Person]) {
  require is_brood(sheet, parent, one) and is_brood(sheet, parent, other)
  claim one == other
}

// Whether `person` is `head`, or one of their descendants.
pub fn Sheet.is_in_branch_of(self, person: Person, head: Person) -> Bool {
  require 0 <= person < @parents.size and 0 <= head < @parents.size
  claim terminates
  decreases @generations[person]
  claim result == (person == head or descends(self, person, head))

  if person == head { return true }
  parent = @parents[person] else return false
  @is_in_branch_of(parent, head)
}

pub fn Sheet.can_link(self, child: Person, parent: Person) -> Bool {
  child != founder and not @is_in_branch_of(parent, child)
}

// Makes `child` the youngest child of `parent`, and brings their descendants along. It returns
// false, and changes nothing, if the child is the founder or would be their own ancestor.
pub fn Sheet.link(edit self, child: Person, parent: Person) -> Bool {
  require 0 <= child < @parents.size and 0 <= parent < @parents.size
  claim result == (child != founder and child != parent and not descends(old self, parent, child))
  claim if result {
    changes_one_parent(old self, self, child, parent)
  } else {
    identical(self, old self)
  }

  claim keeps_order_apart_from(old self, self, child) and @line == old @line
  claim if result {
    every sibling, choice in @parents {
      if sibling != child and choice == parent { is_elder(self, sibling, child) }
    }
  }

  claim if result {
    @ruled_out == (old @ruled_out).filter(link => link != Link { child, parent })
  }

  if not @can_link(child, parent) { return false }
  order = @children(parent).filter(sibling => sibling != child) + [child]
  @set_parent(child, parent)
  prove has_no_repeats(order) and are_the_children(self, parent, order)
  @rank(order)
  prove is_brood(self, parent, order)
  prove every at in 0..order.size - 1 {
    every before in 0..at { is_elder(old self, order[before], order[at]) }
  }

  @ruled_out.retain(link => link != Link { child, parent })
  true
}

pub fn Sheet.unlink(edit self, child: Person) {
  require 0 <= child < @parents.size
  claim changes_one_parent(old self, self, child, none) and @line == old @line
  claim keeps_order_apart_from(old self, self, child) and @ruled_out == old @ruled_out

  @set_parent(child, none)
}

spec fn changes_one_parent(before: Sheet, after: Sheet, child: Person, parent: Person?) -> Bool {
  after.parents.size == before.parents.size and every person, choice in after.parents {
    choice == (if person == child { parent } else { before.parents[person] })
  }
}

// Of any two others who were siblings, the elder is still the elder.
spec fn keeps_order_apart_from(before: Sheet, after: Sheet, child: Person) -> Bool {
  every one in 0..before.parents.size {
    every other in 0..before.parents.size {
      one == child or other == child or is_elder(after, one, other) == is_elder(before, one, other)
    }
  }
}

fn Sheet.set_parent(edit self, child: Person, parent: Person?) {
  require 0 <= child < @parents.size
  proved require if parent is some(chosen) {
    0 <= chosen < @parents.size and @can_link(child, chosen)
  }

  claim changes_one_parent(old self, self, child, parent)
  claim @births == old @births and @ruled_out == old @ruled_out and @line == old @line

  generation = if parent is some(chosen) { @generations[chosen] + 1 } else { 0 }
  shift = generation - @generations[child]
  @generations = List<Size>.filled_by(@parents.size, person => {
    @generations[person] + (if @is_in_branch_of(person, child) { shift } else { 0 })
  })

  @parents[child] = parent
}

// Puts these siblings in this order, eldest first. The order among everyone else stays as it was.
pub fn Sheet.rank(edit self, siblings: [Person]) {
  claim @parents == old @parents and @ruled_out == old @ruled_out and @line == old @line
  claim every parent: Person {
    if has_no_repeats(siblings) and are_the_children(old self, parent, siblings) {
      is_brood(self, parent, siblings)
    }
  }

  claim every one in 0..@parents.size {
    every other in 0..@parents.size {
      siblings.has(one)
        or siblings.has(other)
        or is_elder(self, one, other) == is_elder(old self, one, other)
    }
  }

  for rank, sibling in siblings { @births[sibling] = rank }
}

// Makes or rubs out a note that this isn't the child's parent.
pub fn Sheet.toggle_ruled_out(edit self, link: Link) {
  claim @line == old @line
  claim every other: Link {
    @ruled_out.has(other) == ((old @ruled_out).has(other) != (other == link))
  }

  claim if @ruled_out.has(link) and old @parents[link.child] == link.parent {
    changes_one_parent(old self, self, link.child, none)
      and keeps_order_apart_from(old self, self, link.child)
  } else {
    identical(self, Sheet { ..old self, ruled_out: @ruled_out })
  }

  if @ruled_out.has(link) {
    @ruled_out.retain(other => other != link)
  } else {
    if @parents[link.child] == link.parent { @unlink(link.child) }
    @ruled_out.push(link)
  }
}

pub fn Sheet.set_line(edit self, take line: List<Person>) {
  claim identical(self, Sheet { ..old self, line })

  @line = line
}

// Whether these two sheets are the same, apart from their lines.
pub spec fn has_the_same_grid(one: Sheet, other: Sheet) -> Bool {
  identical(one, Sheet { ..other, line: one.line })
}

// Lists them eldest first.
pub fn Sheet.children(self, parent: Person) -> List<Person> {
  claim is_brood(self, parent, result)

  @people().filter(child => @parents[child] == parent).sorted_by(child => @births[child])
}

// Lists those who still need a parent.
pub fn Sheet.unplaced(self) -> List<Person> {
  claim every person: Person {
    result.has(person) == (founder < person < @parents.size and @parents[person] is none)
  }

  claim result.is_empty() == is_complete(self)

  @people().filter(person => person != founder and @parents[person] is none)
}

// Whether everyone but the founder has a parent.
pub spec fn is_complete(sheet: Sheet) -> Bool {
  every person in 1..sheet.parents.size { sheet.parents[person] is not none }
}

// Returns this person's earliest known ancestor, or the person if they have none.
pub fn Sheet.head_of(self, person: Person) -> Person {
  require 0 <= person < @parents.size
  claim terminates
  decreases @generations[person]
  claim 0 <= result < @parents.size
    and @parents[result] is none
    and @is_in_branch_of(person, result)

  @head_of(@parents[person] else return person)
}

// Whether these seats have just the parents, and just the order of siblings, that the sheet has.
pub spec fn shows(sheet: Sheet, seats: [Seat]) -> Bool {
  (every seat in seats { 0 <= seat.person < sheet.parents.size }) and every one in seats {
    every other in seats {
      is_parent(one.place, other.place) == (sheet.parents[other.person] == one.person)
        and is_elder_sibling(one.place, other.place) == is_elder(sheet, one.person, other.person)
    }
  }
}

// Whether each tick is true of this tree, whatever the order of siblings.
pub spec fn has_right_ticks(sheet: Sheet, family: [Seat]) -> Bool {
  every child, choice in sheet.parents {
    if choice is some(parent) { is_child_in(family, child, parent) }
  }
}

// Whether each tick, and the order of the siblings so far, is true of this tree. The sheet may be
// unfinished.
pub spec fn has_no_mistake(sheet: Sheet, answer: [Seat]) -> Bool {
  is_tree(answer, sheet.parents.size)
    and (every one in answer {
      every other in answer {
        (sheet.parents[other.person] != one.person or is_parent(one.place, other.place))
          and (not is_elder(sheet, one.person, other.person)
            or is_elder_sibling(one.place, other.place))
      }
    })
}

// Whether each tick is true of this tree, and so is the order of this person and their siblings.
// Other families may be out of order.
pub spec fn has_no_mistake_about(sheet: Sheet, answer: [Seat], person: Person) -> Bool {
  is_tree(answer, sheet.parents.size)
    and 0 <= person < sheet.parents.size
    and (every one in answer {
      every other in answer {
        (sheet.parents[other.person] != one.person or is_parent(one.place, other.place))
          and (sheet.parents[one.person] != sheet.parents[person]
            or not is_elder(sheet, one.person, other.person)
            or is_elder_sibling(one.place, other.place))
      }
    })
}

// Returns `head` and their descendants, as a tree of their own.
pub fn Sheet.branch(self, head: Person) -> Tree {
  require 0 <= head < @parents.size and @parents[head] is none
  claim is_branch(self, head, result) and shows(self, result)
  claim if head == founder and is_complete(self) { is_tree(result, @parents.size) }

  var branch: Tree = [Seat { person: head, place: [] }]
  @add_descendants(edit branch, head, 1)
  proof branch_shows_the_sheet(self, head, branch)
  proof if head == founder and is_complete(self) { branch_is_a_tree(self, branch) }
  branch
}

fn Sheet.add_descendants(self, edit branch: Tree, parent: Person, generation: Int) {
  proved require is_begun(self, branch) and branch[branch.size - 1].person == parent
  proved require generation == branch[branch.size - 1].place.size + 1
  claim is_begun(self, branch) and branch.starts_with(old branch)
  claim branch[branch.size - 1].place.starts_with(place_on(self, parent))
  claim every person in 0..@parents.size {
    if descends(self, person, parent) { has_seat(branch, person) }
  }

  children = @children(parent)
  for rank, child in children {
    invariant is_begun(self, branch) and branch.starts_with(old branch)
    invariant if rank == 0 {
      branch == old branch
    } else {
      branch[branch.size - 1].place.starts_with(place_on(self, parent) + [rank - 1])
    }

    invariant every elder in children[..rank] {
      every person in 0..@parents.size {
        if @is_in_branch_of(person, elder) { has_seat(branch, person) }
      }
    }

    proof brood_is_ranked(self, parent, children, rank)
    tree.append(edit branch, child, generation)
    prove branch[branch.size - 1].place == place_on(self, child)
    @add_descendants(edit branch, child, generation + 1)
  }

  prove every person in 0..@parents.size {
    if descends(self, person, parent) { has_seat(branch, person) }
  } by {
    descends_through_a_child(self, person, parent, children)
  }
}

// The player's working sheet: who was whose parent, and the order of siblings.
import json { Json }
import ./place { has_better_claim, is_elder_sibling, is_parent }
import ./tree {
  Person, Seat, Tree, founder, has_no_gaps, has_no_repeats, is_child_in, is_elder_in, is_tree,
  law_puts_ahead, position_in,
}

part sheet/edits, sheet/branch, sheet/ahead, sheet/mistakes
part proofs/ahead, proofs/branch, proofs/one_tree

pub data Link { child: Person, parent: Person }
pub Link is Json

// The first three lists have an item for each person. `generations` counts their known ancestors,
// and of two siblings, the one with the lower number in `births` is the elder. `line` is the line
// of succession as it's saved, and only makes sense beside a chronicle, so read it with `line_on`.
pub type Sheet {
  pub readonly parents: List<Person?>,
  generations: List<Size>,
  births: List<Int>,
  pub readonly ruled_out: List<Link>,
  pub readonly line: List<Person> = [],
}
  claim @parents.size >= 1 and @generations.size == @parents.size and @births.size == @parents.size
  claim @parents[founder] is none
  // A child is a generation below their parent, which is why there can be no loops.
  claim every child, choice in @parents {
    match choice {
      some(parent) =>
        0 <= parent < @parents.size and @generations[child] == @generations[parent] + 1
      none => @generations[child] == 0
    }
  }

pub Sheet is Json

pub fn Sheet.new(size: Int) -> Sheet {
  require size >= 1
  claim result.parents.size == size and result.is_blank()

  Sheet {
    parents: List<Person?>.filled(size, none),
    generations: List<Size>.filled(size, 0),
    births: List.filled(size, 0),
    ruled_out: [],
  }
}

// A sheet on which everything has been rubbed out is blank too, though it needn't equal a new one.
pub fn Sheet.is_blank(self) -> Bool {
  claim result
    == (@ruled_out.is_empty() and @line.is_empty() and every choice in @parents { choice is none })

  @parents.all(parent => parent is none) and @ruled_out.is_empty() and @line.is_empty()
}

pub fn Sheet.people(self) -> List<Person> { List.filled_by(@parents.size, person => person) }

// Counts this person's known ancestors.
pub fn Sheet.generation(self, person: Person) -> Size { @generations[person] }

pub spec fn descends(sheet: Sheet, person: Person, ancestor: Person) -> Bool {
  require 0 <= person < sheet.parents.size and 0 <= ancestor < sheet.parents.size
  decreases sheet.generations[person]
  claim if result { sheet.generations[ancestor] < sheet.generations[person] }

  parent = sheet.parents[person] else return false
  parent == ancestor or descends(sheet, parent, ancestor)
}

pub proof fn nobody_is_their_own_ancestor(sheet: Sheet, person: Person) {
  require 0 <= person < sheet.parents.size
  claim not descends(sheet, person, person)
}

// Whether these two have the same parent, and the first is ranked ahead of the second.
pub spec fn is_elder(sheet: Sheet, person: Person, other: Person) -> Bool {
  0 <= person < sheet.parents.size
    and 0 <= other < sheet.parents.size
    and sheet.parents[person] is not none
    and sheet.parents[person] == sheet.parents[other]
    and (sheet.births[person] < sheet.births[other]
      or (sheet.births[person] == sheet.births[other] and person < other))
}

// Whether this list has all of a parent's children, and nobody else.
pub spec fn are_the_children(sheet: Sheet, parent: Person, people: [Person]) -> Bool {
  (every child in people {
    0 <= child < sheet.parents.size and sheet.parents[child] == parent
  }) and (every child, choice in sheet.parents { choice != parent or people.has(child) })
}

// Whether it also has them eldest first.
pub spec fn is_brood(sheet: Sheet, parent: Person, brood: [Person]) -> Bool {
  are_the_children(sheet, parent, brood)
    and (every at in 0..brood.size {
      every before in 0..at { is_elder(sheet, brood[before], brood[at]) }
    })
}

// So the claims about who is elder settle the whole of each list that the player sees.
pub proof fn has_one_brood(sheet: Sheet, parent: Person, one: [Person], other: [Person]) {
  require is_brood(sheet, parent, one) and is_brood(sheet, parent, other)
  claim one == other
}

// Whether `person` is `head`, or one of their descendants.
pub fn Sheet.is_in_branch_of(self, person: Person, head: Person) -> Bool {
  require 0 <= person < @parents.size and 0 <= head < @parents.size
  claim terminates
  decreases @generations[person]
  claim result == (person == head or descends(self, person, head))

  if person == head { return true }
  parent = @parents[person] else return false
  @is_in_branch_of(parent, head)
}

// Lists them eldest first.
pub fn Sheet.children(self, parent: Person) -> List<Person> {
  claim is_brood(self, parent, result)

  @people().filter(child => @parents[child] == parent).sorted_by(child => @births[child])
}

// Lists those who still need a parent.
pub fn Sheet.unplaced(self) -> List<Person> {
  claim every person: Person {
    result.has(person) == (founder < person < @parents.size and @parents[person] is none)
  }

  claim result.is_empty() == is_complete(self)

  @people().filter(person => person != founder and @parents[person] is none)
}

// Whether everyone but the founder has a parent.
pub spec fn is_complete(sheet: Sheet) -> Bool {
  every person in 1..sheet.parents.size { sheet.parents[person] is not none }
}

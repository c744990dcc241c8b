// Reads the sheet as a tree, or as several branches while it's unfinished.
part of sheet

// Returns this person's earliest known ancestor, or the person if they have none.
pub fn Sheet.head_of(self, person: Person) -> Person {
  require 0 <= person < @parents.size
  claim terminates
  decreases @generations[person]
  claim 0 <= result < @parents.size
    and @parents[result] is none
    and @is_in_branch_of(person, result)

  @head_of(@parents[person] else return person)
}

// Whether these seats have just the parents, and just the order of siblings, that the sheet has.
pub spec fn shows(sheet: Sheet, seats: [Seat]) -> Bool {
  (every seat in seats { 0 <= seat.person < sheet.parents.size }) and every one in seats {
    every other in seats {
      is_parent(one.place, other.place) == (sheet.parents[other.person] == one.person)
        and is_elder_sibling(one.place, other.place) == is_elder(sheet, one.person, other.person)
    }
  }
}

// Returns `head` and their descendants, as a tree of their own.
pub fn Sheet.branch(self, head: Person) -> Tree {
  require 0 <= head < @parents.size and @parents[head] is none
  claim is_branch(self, head, result) and shows(self, result)
  claim if head == founder and is_complete(self) { is_tree(result, @parents.size) }

  var branch: Tree = [Seat { person: head, place: [] }]
  @add_descendants(edit branch, head, 1)
  proof branch_shows_the_sheet(self, head, branch)
  proof if head == founder and is_complete(self) { branch_is_a_tree(self, branch) }
  branch
}

fn Sheet.add_descendants(self, edit branch: Tree, parent: Person, generation: Int) {
  proved require is_begun(self, branch) and branch[branch.size - 1].person == parent
  proved require generation == branch[branch.size - 1].place.size + 1
  claim is_begun(self, branch) and branch.starts_with(old branch)
  claim branch[branch.size - 1].place.starts_with(place_on(self, parent))
  claim every person in 0..@parents.size {
    if descends(self, person, parent) { has_seat(branch, person) }
  }

  children = @children(parent)
  for rank, child in children {
    invariant is_begun(self, branch) and branch.starts_with(old branch)
    invariant if rank == 0 {
      branch == old branch
    } else {
      branch[branch.size - 1].place.starts_with(place_on(self, parent) + [rank - 1])
    }

    invariant every elder in children[..rank] {
      every person in 0..@parents.size {
        if @is_in_branch_of(person, elder) { has_seat(branch, person) }
      }
    }

    proof brood_is_ranked(self, parent, children, rank)
    tree.append(edit branch, child, generation)
    prove branch[branch.size - 1].place == place_on(self, child)
    @add_descendants(edit branch, child, generation + 1)
  }

  prove every person in 0..@parents.size {
    if descends(self, person, parent) { has_seat(branch, person) }
  } by {
    descends_through_a_child(self, person, parent, children)
  }
}

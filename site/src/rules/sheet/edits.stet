// Ticking, crossing and ranking, and just what each of them changes.
part of sheet

pub fn Sheet.can_link(self, child: Person, parent: Person) -> Bool {
  child != founder and not @is_in_branch_of(parent, child)
}

// Makes `child` the youngest child of `parent`, and brings their descendants along. It returns
// false, and changes nothing, if the child is the founder or would be their own ancestor.
pub fn Sheet.link(edit self, child: Person, parent: Person) -> Bool {
  require 0 <= child < @parents.size and 0 <= parent < @parents.size
  claim result == (child != founder and child != parent and not descends(old self, parent, child))
  claim if result {
    changes_one_parent(old self, self, child, parent)
  } else {
    identical(self, old self)
  }

  claim keeps_order_apart_from(old self, self, child) and @line == old @line
  claim if result {
    every sibling, choice in @parents {
      if sibling != child and choice == parent { is_elder(self, sibling, child) }
    }
  }

  claim if result {
    @ruled_out == (old @ruled_out).filter(link => link != Link { child, parent })
  }

  if not @can_link(child, parent) { return false }
  order = @children(parent).filter(sibling => sibling != child) + [child]
  @set_parent(child, parent)
  prove has_no_repeats(order) and are_the_children(self, parent, order)
  @rank(order)
  prove is_brood(self, parent, order)
  prove every at in 0..order.size - 1 {
    every before in 0..at { is_elder(old self, order[before], order[at]) }
  }

  @ruled_out.retain(link => link != Link { child, parent })
  true
}

pub fn Sheet.unlink(edit self, child: Person) {
  require 0 <= child < @parents.size
  claim changes_one_parent(old self, self, child, none) and @line == old @line
  claim keeps_order_apart_from(old self, self, child) and @ruled_out == old @ruled_out

  @set_parent(child, none)
}

spec fn changes_one_parent(before: Sheet, after: Sheet, child: Person, parent: Person?) -> Bool {
  after.parents.size == before.parents.size and every person, choice in after.parents {
    choice == (if person == child { parent } else { before.parents[person] })
  }
}

// Of any two others who were siblings, the elder is still the elder.
spec fn keeps_order_apart_from(before: Sheet, after: Sheet, child: Person) -> Bool {
  every one in 0..before.parents.size {
    every other in 0..before.parents.size {
      one == child or other == child or is_elder(after, one, other) == is_elder(before, one, other)
    }
  }
}

fn Sheet.set_parent(edit self, child: Person, parent: Person?) {
  require 0 <= child < @parents.size
  proved require if parent is some(chosen) {
    0 <= chosen < @parents.size and @can_link(child, chosen)
  }

  claim changes_one_parent(old self, self, child, parent)
  claim @births == old @births and @ruled_out == old @ruled_out and @line == old @line

  generation = if parent is some(chosen) { @generations[chosen] + 1 } else { 0 }
  shift = generation - @generations[child]
  @generations = List<Size>.filled_by(@parents.size, person => {
    @generations[person] + (if @is_in_branch_of(person, child) { shift } else { 0 })
  })

  @parents[child] = parent
}

// Puts these siblings in this order, eldest first. The order among everyone else stays as it was.
pub fn Sheet.rank(edit self, siblings: [Person]) {
  claim @parents == old @parents and @ruled_out == old @ruled_out and @line == old @line
  claim every parent: Person {
    if has_no_repeats(siblings) and are_the_children(old self, parent, siblings) {
      is_brood(self, parent, siblings)
    }
  }

  claim every one in 0..@parents.size {
    every other in 0..@parents.size {
      siblings.has(one)
        or siblings.has(other)
        or is_elder(self, one, other) == is_elder(old self, one, other)
    }
  }

  for rank, sibling in siblings { @births[sibling] = rank }
}

// Makes or rubs out a note that this isn't the child's parent.
pub fn Sheet.toggle_ruled_out(edit self, link: Link) {
  claim @line == old @line
  claim every other: Link {
    @ruled_out.has(other) == ((old @ruled_out).has(other) != (other == link))
  }

  claim if @ruled_out.has(link) and old @parents[link.child] == link.parent {
    changes_one_parent(old self, self, link.child, none)
      and keeps_order_apart_from(old self, self, link.child)
  } else {
    identical(self, Sheet { ..old self, ruled_out: @ruled_out })
  }

  if @ruled_out.has(link) {
    @ruled_out.retain(other => other != link)
  } else {
    if @parents[link.child] == link.parent { @unlink(link.child) }
    @ruled_out.push(link)
  }
}

pub fn Sheet.set_line(edit self, take line: List<Person>) {
  claim identical(self, Sheet { ..old self, line })

  @line = line
}

// Whether these two sheets are the same, apart from their lines.
pub spec fn has_the_same_grid(one: Sheet, other: Sheet) -> Bool {
  identical(one, Sheet { ..other, line: one.line })
}

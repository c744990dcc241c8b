// Parents and the order of siblings are all that there is to a tree.
part of sheet

pub proof fn shows_only_one_tree(sheet: Sheet, one: [Seat], other: [Seat]) {
  require is_tree(one, sheet.parents.size) and shows(sheet, one)
  require is_tree(other, sheet.parents.size) and shows(sheet, other)
  claim one == other

  start_alike(sheet, one, other, sheet.parents.size)
}

pub proof fn shows_a_tree_once_complete(sheet: Sheet, family: [Seat]) {
  require is_tree(family, sheet.parents.size) and shows(sheet, family)
  claim is_complete(sheet)

  prove every at in 1..family.size { sheet.parents[family[at].person] is not none } by {
    tree.has_exactly_one_parent(family, family.size, at)
  }
}

pub proof fn shows_it_once_complete(sheet: Sheet, answer: [Seat]) {
  require has_no_mistake(sheet, answer) and is_complete(sheet)
  claim shows(sheet, answer)

  prove every one in 0..answer.size {
    every other in 0..answer.size {
      if is_parent(answer[one].place, answer[other].place) {
        sheet.parents[answer[other].person] == answer[one].person
      }
    }
  } by {
    has_the_true_parent(sheet, answer, one, other)
  }

  prove every one in 0..answer.size {
    every other in 0..answer.size {
      if is_elder_sibling(answer[one].place, answer[other].place) {
        is_elder(sheet, answer[one].person, answer[other].person)
      }
    }
  } by {
    tree.has_exactly_one_parent(answer, answer.size, one)
  }
}

// A right tick is the only parent that the child has in the answer.
proof fn has_the_true_parent(sheet: Sheet, answer: [Seat], parent: Int, child: Int) {
  require has_no_mistake(sheet, answer) and is_complete(sheet)
  require 0 <= parent < answer.size
    and 0 <= child < answer.size
    and is_parent(answer[parent].place, answer[child].place)
  claim sheet.parents[answer[child].person] == answer[parent].person

  chosen = sheet.parents[answer[child].person] else return
  ticked = tree.position_of(answer, chosen) else return
  prove is_parent(answer[ticked].place, answer[child].place)
  tree.has_exactly_one_parent(answer, answer.size, child)
}

proof fn start_alike(sheet: Sheet, one: [Seat], other: [Seat], seated: Int) {
  require is_tree(one, sheet.parents.size) and shows(sheet, one)
  require is_tree(other, sheet.parents.size) and shows(sheet, other)
  require 1 <= seated <= sheet.parents.size
  claim every at in 0..seated { one[at] == other[at] }

  if seated == 1 { return }
  start_alike(sheet, one, other, seated - 1)
  comes_no_sooner(sheet, one, other, seated - 1)
  comes_no_sooner(sheet, other, one, seated - 1)
}

// Two trees begin alike. Whoever is next in the first has the same parent in the second, so the
// second can't move on to an earlier generation, or to a younger sibling, without them.
proof fn comes_no_sooner(sheet: Sheet, one: [Seat], other: [Seat], next: Int) {
  require is_tree(one, sheet.parents.size) and shows(sheet, one)
  require is_tree(other, sheet.parents.size) and shows(sheet, other)
  require 1 <= next < sheet.parents.size and every at in 0..next { one[at] == other[at] }
  claim other[next].place.size >= one[next].place.size
  claim if other[next].place.size == one[next].place.size
      and other[next].person != one[next].person {
    is_elder(sheet, other[next].person, one[next].person)
  }

  tree.has_exactly_one_parent(one, one.size, next)
  parent = one[..next].find_where(seat => is_parent(seat.place, one[next].place)) else return
  later = tree.position_of(other, one[next].person) else return
  prove later >= next and is_parent(other[parent].place, other[later].place)
  if later > next { tree.is_in_order_of_claim(other, next, later) }
}

// Why a true remark is never marked against a sheet that has no mistake about its subject. A branch
// of such a sheet is a piece of the answer: its people are related just as they are there, though
// some of their siblings may be missing.
part of remark_mark

spec fn is_piece(
  sheet: Sheet,
  head: Person,
  branch: [Seat],
  answer: [Seat],
  subject: Person,
) -> Bool {
  is_branch(sheet, head, branch)
    and shows(sheet, branch)
    and has_no_mistake_about(sheet, answer, subject)
}

// A finished sheet is compared with the answer as a whole.
spec fn is_right_enough(sheet: Sheet, answer: [Seat], subject: Person) -> Bool {
  has_no_mistake_about(sheet, answer, subject)
    and (not is_complete(sheet) or has_no_mistake(sheet, answer))
}

// Whether the sheet has enough on it to judge the remark by.
spec fn has_enough(remark: Remark, sheet: Sheet) -> Bool {
  require 0 <= remark.subject < sheet.parents.size

  match remark.fact {
    :born(elders) => has_enough_elders(sheet, remark.subject, elders)
    :youngest(elders) => has_enough_siblings(sheet, remark.subject, elders)
    else => true
  }
}

proof fn stays_true(remark: Remark, sheet: Sheet, head: Person, branch: [Seat], answer: [Seat]) {
  require is_piece(sheet, head, branch, answer, remark.subject) and remark.fits(answer)
  require is_right_enough(sheet, answer, remark.subject)
  require 0 <= remark.subject < sheet.parents.size and has_enough(remark, sheet)
  require if is_complete(sheet) { is_tree(branch, sheet.parents.size) }
  claim remark.fits(branch)

  if is_complete(sheet) {
    shows_it_once_complete(sheet, answer)
    shows_only_one_tree(sheet, branch, answer)
    return
  }

  own = tree.position_of(branch, remark.subject) else return
  true_own = tree.position_of(answer, remark.subject) else return
  prove every at in 0..branch.size {
    every true_at in 0..answer.size {
      if branch[at].person == answer[true_at].person {
        gossip.are_alike(
          branch[own].place,
          branch[at].place,
          answer[true_own].place,
          answer[true_at].place,
        )
      }
    }
  } by {
    are_related_alike(sheet, head, branch, answer, remark.subject, own, at, true_own, true_at)
  }

  if remark.fact is :born(_) | :youngest(_) {
    parent = sheet.parents[remark.subject] else return
    brood = sheet.children(parent)
    rank = brood.find(remark.subject) else return
    brood_is_ranked(sheet, parent, brood, rank)
    prove branch[own].place.last() == rank
    ranks_no_later(sheet, answer, parent, brood, rank, true_own)
    youngest = tree.position_of(answer, brood[brood.size - 1]) else return
    ranks_no_later(sheet, answer, parent, brood, brood.size - 1, youngest)
    prove answer[true_own].place.last() == rank
  }

  gossip.fits_a_piece_too(remark, branch, answer, own, true_own)
}

// `one` and `other` are positions in the branch, and the last two are the same people's positions
// in the answer.
proof fn are_related_alike(
  sheet: Sheet,
  head: Person,
  branch: [Seat],
  answer: [Seat],
  subject: Person,
  one: Int,
  other: Int,
  true_one: Int,
  true_other: Int,
) {
  require is_piece(sheet, head, branch, answer, subject) and branch.size <= Size.max_items()
  require 0 <= one < branch.size
    and 0 <= true_one < answer.size
    and branch[one].person == answer[true_one].person
  require 0 <= other < branch.size
    and 0 <= true_other < answer.size
    and branch[other].person == answer[true_other].person
  decreases (branch[one].place.size + branch[other].place.size, branch[other].place.size)
  claim kinship(branch[one].place, branch[other].place)
    == kinship(answer[true_one].place, answer[true_other].place)

  if branch[one].person == branch[other].person { return }
  if branch[one].place.size < branch[other].place.size {
    are_related_alike(sheet, head, branch, answer, subject, other, one, true_other, true_one)
    return
  }

  parent = sheet.parents[branch[one].person] else return
  above = tree.position_of(branch, parent) else return
  true_above = tree.position_of(answer, parent) else return
  are_related_alike(sheet, head, branch, answer, subject, above, other, true_above, true_other)
  place.is_a_step_further(branch[above].place, branch[one].place, branch[other].place)
  tree.has_its_own_place(answer, true_one, true_other)
  place.is_a_step_further(
    answer[true_above].place,
    answer[true_one].place,
    answer[true_other].place,
  )
}

// Each elder sibling on the sheet is an elder sibling in the answer, which may have more.
proof fn ranks_no_later(
  sheet: Sheet,
  answer: [Seat],
  parent: Person,
  brood: [Person],
  rank: Int,
  at: Int,
) {
  require is_brood(sheet, parent, brood) and 0 <= rank < brood.size
  require has_no_mistake_about(sheet, answer, brood[rank])
  require 0 <= at < answer.size and answer[at].person == brood[rank]
  decreases rank
  claim answer[at].place.last() is some(elders) and elders >= rank

  tree.has_no_negative_rank(answer, at)
  if rank == 0 { return }
  elder = tree.position_of(answer, brood[rank - 1]) else return
  ranks_no_later(sheet, answer, parent, brood, rank - 1, elder)
}

// Judges the player's tree, and each remark as the tree grows.
import ./chronicle { Dispute }
import ./gossip { Remark }
import ./place { kinship }
import ./puzzle { Puzzle }
import ./sheet {
  Sheet, birth_rank_on, brood_is_ranked, has_no_mistake, has_no_mistake_about, is_branch, is_brood,
  is_complete, shows, shows_a_tree_once_complete, shows_it_once_complete, shows_only_one_tree,
}
import ./tree { Person, Seat, Tree, founder, is_tree }

part proofs/marks

pub type Verdict = solved | wrong_succession(Dispute) | against_gossip(Remark)

// The verdict goes by the evidence alone, so that a refusal can always be explained. That comes to
// the same as comparing the tree with the answer.
pub fn judge(puzzle: Puzzle, family: [Seat]) -> Verdict {
  claim if is_tree(family, puzzle.answer.size) { (result is :solved) == (family == puzzle.answer) }
  claim match result {
    :solved => puzzle.evidence.fits(family)
    :wrong_succession(dispute) => dispute == puzzle.evidence.chronicle.first_dispute(family)
    :against_gossip(remark) => {
      puzzle.evidence.chronicle.fits(family)
        and puzzle.evidence.gossip.has(remark)
        and not remark.fits(family)
    }
  }

  evidence = puzzle.evidence
  if evidence.chronicle.first_dispute(family) is some(dispute) { return :wrong_succession(dispute) }
  broken = evidence.gossip.first_where(remark => not remark.fits(family)) else return :solved
  :against_gossip(broken)
}

// Judges the tree that's on the sheet, or returns none if someone still needs a parent. It's solved
// just when the sheet has the answer's parents and the answer's order of siblings.
pub fn judge_sheet(puzzle: Puzzle, sheet: Sheet) -> Verdict? {
  require sheet.parents.size == puzzle.answer.size
  claim (result is none) == not is_complete(sheet)
  claim (result is some(:solved)) == shows(sheet, puzzle.answer)
  claim if result is some(verdict) { verdict == judge(puzzle, sheet.branch(founder)) }

  proof if shows(sheet, puzzle.answer) { shows_a_tree_once_complete(sheet, puzzle.answer) }
  if not sheet.unplaced().is_empty() { return none }
  family = sheet.branch(founder)
  proof if shows(sheet, puzzle.answer) { shows_only_one_tree(sheet, family, puzzle.answer) }
  judge(puzzle, family)
}

pub type Standing = untested | agrees | disagrees

// A remark is untested until the people that it's about have been joined up. It disagrees only if
// the sheet has a mistake, and never because the sheet is unfinished.
pub fn standing(remark: Remark, sheet: Sheet) -> Standing {
  // If the remark is true of the answer, then a red mark means a mistake.
  claim every answer: Tree {
    if remark.fits(answer) and has_no_mistake(sheet, answer) { result != :disagrees }
  }

  // On an unfinished sheet, that's a wrong tick or the order of the subject's own siblings.
  claim every answer: Tree {
    if remark.fits(answer)
        and not is_complete(sheet)
        and has_no_mistake_about(sheet, answer, remark.subject) {
      result != :disagrees
    }
  }

  // On a finished sheet it's green if it's true, and red if it isn't. That leaves out the founder's
  // birth rank, which is true of no tree.
  claim if is_complete(sheet)
      and not (remark.subject == founder and remark.fact is :born(_) | :youngest(_)) {
    result == (if remark.fits(sheet.branch(founder)) { :agrees } else { :disagrees })
  }

  claim if remark.fact is :born(elders) { result == mark_for_rank(sheet, remark.subject, elders) }

  // A remark about two people is judged as soon as they're joined up, and no sooner.
  claim if remark.fact.other() is some(other) {
    (result is :untested) == (sheet.head_of(other) != sheet.head_of(remark.subject))
  }

  // Green is never given to a remark that the subject's branch has already broken.
  claim if result is :agrees { remark.fits(sheet.branch(sheet.head_of(remark.subject))) }

  head = sheet.head_of(remark.subject)
  branch = sheet.branch(head)
  fits = remark.fits(branch)
  is_tested = match remark.fact {
    :born(elders) => has_enough_elders(sheet, remark.subject, elders)
    :youngest(elders) => has_enough_siblings(sheet, remark.subject, elders)
    :childless | :no_grandchildren =>
      remark.subject != head or not fits or sheet.unplaced().is_empty()
    else => remark.fact.other().map(other => sheet.head_of(other)) == head
  }

  prove every answer: Tree {
    if is_tested and remark.fits(answer) and is_right_enough(sheet, answer, remark.subject) { fits }
  } by {
    stays_true(remark, sheet, head, branch, answer)
  }

  if not is_tested { :untested } else if fits { :agrees } else { :disagrees }
}

// This is the README's table for a remark that someone had so many elder siblings.
spec fn mark_for_rank(sheet: Sheet, child: Person, elders: Int) -> Standing {
  require 0 <= child < sheet.parents.size

  if sheet.parents[child] is none { return :untested }
  if birth_rank_on(sheet, child) == elders { return :agrees }
  if birth_rank_on(sheet, child) > elders or is_complete(sheet) { :disagrees } else { :untested }
}

// Anyone who still needs a parent might be an elder sibling. So a third child can't be ranked until
// two are ahead of them, unless there's nobody left to add.
fn has_enough_elders(sheet: Sheet, child: Person, elders: Int) -> Bool {
  claim result
    == (sheet.parents[child] is not none
      and (birth_rank_on(sheet, child) >= elders or is_complete(sheet)))

  parent = sheet.parents[child] else return false
  brood = sheet.children(parent)
  ahead = brood.find(child) else panic("a child is among their parent's children")
  proof brood_is_ranked(sheet, parent, brood, ahead)
  ahead >= elders or sheet.unplaced().is_empty()
}

// The youngest of three can't be ranked until there are three, unless there's nobody left to add.
fn has_enough_siblings(sheet: Sheet, child: Person, elders: Int) -> Bool {
  parent = sheet.parents[child] else return false
  sheet.children(parent).size > elders or sheet.unplaced().is_empty()
}

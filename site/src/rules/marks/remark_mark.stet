// The mark beside a remark, which goes by both the player's tree and their line of succession.
import ../gossip { Remark }
import ../line { is_right_line, line_puts_ahead }
import ../place { kinship }
import ../sheet {
  Sheet, birth_rank_on, brood_is_ranked, has_no_mistake, has_no_mistake_about, is_branch, is_brood,
  is_complete, shows, shows_it_once_complete, shows_only_one_tree,
}
import ../tree { Person, Seat, Tree, founder, is_tree }
import ./standing { Standing }

part proofs/remark_mark

pub type RemarkMark = by_tree(Standing) | against_line

// The line can only turn a remark red, only one that the tree hasn't already, and only while some
// royal still needs a parent.
pub fn mark_remark(remark: Remark, sheet: Sheet, line: [Person]) -> RemarkMark {
  claim (result is :against_line)
    == (not is_complete(sheet)
      and has_wrong_way_round(line, remark)
      and remark_standing(remark, sheet) != :disagrees)
  claim result is :against_line or result == :by_tree(remark_standing(remark, sheet))

  // Once everyone has a parent, the seal that's drawn is green if the remark is true of the tree,
  // and red if it isn't. That leaves out the founder's birth rank, which is never gossip.
  claim if is_complete(sheet)
      and not (remark.subject == founder and remark.fact is :born(_) | :youngest(_)) {
    result.seal() == (if remark.fits(sheet.branch(founder)) { :agrees } else { :disagrees })
  }

  // "Your line disagrees" means that the line itself is wrong, whatever the tree has.
  claim every answer: Tree {
    if is_tree(answer, answer.size) and remark.fits(answer) and is_right_line(line, answer) {
      result is not :against_line
    }
  }

  // So any red mark means a mistake in the line, the ticks or the order of siblings.
  claim every answer: Tree {
    if remark.fits(answer) and has_no_mistake(sheet, answer) and is_right_line(line, answer) {
      result.seal() != :disagrees
    }
  }

  prove every answer: Tree {
    if is_tree(answer, answer.size) and remark.fits(answer) and is_right_line(line, answer) {
      not is_against_line(remark, line)
    }
  } by {
    if remark.precedence() is some((ahead, behind)) and line_puts_ahead(line, behind, ahead) {
      gossip.precedence_is_true(remark, answer, ahead, behind)
    }
  }

  so_far = remark_standing(remark, sheet)
  if so_far is :disagrees or sheet.unplaced().is_empty() { return :by_tree(so_far) }
  if is_against_line(remark, line) { :against_line } else { :by_tree(so_far) }
}

// Returns which of the three seals is drawn for this mark.
pub fn RemarkMark.seal(self) -> Standing {
  claim (result is :agrees) == (self == :by_tree(:agrees))
  claim (result is :untested) == (self == :by_tree(:untested))

  match self {
    :by_tree(so_far) => so_far
    :against_line => :disagrees
  }
}

fn is_against_line(remark: Remark, line: [Person]) -> Bool {
  remark.precedence() is some((ahead, behind)) and line_puts_ahead(line, behind, ahead)
}

// This is the README's list of the remarks that say who stands ahead.
spec fn has_wrong_way_round(line: [Person], remark: Remark) -> Bool {
  other = remark.fact.other() else return false
  is_forebear = remark.fact is :kin_to(_, kin) and kin.up == 0 and kin.down >= 1
  is_offspring = remark.fact is :kin_to(_, kin) and kin.down == 0 and kin.up >= 1
  if is_forebear or remark.fact is :elder_sibling_of(_) {
    line_puts_ahead(line, other, remark.subject)
  } else {
    (is_offspring or remark.fact is :descended_from(_))
      and line_puts_ahead(line, remark.subject, other)
  }
}

// This is the tree's part of the mark. A remark is untested until the people that it's about have
// been joined up, and disagrees only if the sheet has a mistake.
pub fn remark_standing(remark: Remark, sheet: Sheet) -> Standing {
  // If the remark is true of the answer, then a red mark means a mistake.
  claim every answer: Tree {
    if remark.fits(answer) and has_no_mistake(sheet, answer) { result != :disagrees }
  }

  // On an unfinished sheet, that's a wrong tick or the order of the subject's own siblings.
  claim every answer: Tree {
    if remark.fits(answer)
        and not is_complete(sheet)
        and has_no_mistake_about(sheet, answer, remark.subject) {
      result != :disagrees
    }
  }

  // On a finished sheet it's green if it's true, and red if it isn't. That leaves out the founder's
  // birth rank, which is true of no tree.
  claim if is_complete(sheet)
      and not (remark.subject == founder and remark.fact is :born(_) | :youngest(_)) {
    result == (if remark.fits(sheet.branch(founder)) { :agrees } else { :disagrees })
  }

  claim if remark.fact is :born(elders) { result == mark_for_rank(sheet, remark.subject, elders) }

  // A remark about two people is judged as soon as they're joined up, and no sooner.
  claim if remark.fact.other() is some(other) {
    (result is :untested) == (sheet.head_of(other) != sheet.head_of(remark.subject))
  }

  // Green is never given to a remark that the subject's branch has already broken.
  claim if result is :agrees { remark.fits(sheet.branch(sheet.head_of(remark.subject))) }

  head = sheet.head_of(remark.subject)
  branch = sheet.branch(head)
  fits = remark.fits(branch)
  is_tested = match remark.fact {
    :born(elders) => has_enough_elders(sheet, remark.subject, elders)
    :youngest(elders) => has_enough_siblings(sheet, remark.subject, elders)
    :childless | :no_grandchildren =>
      remark.subject != head or not fits or sheet.unplaced().is_empty()
    else => remark.fact.other().map(other => sheet.head_of(other)) == head
  }

  prove every answer: Tree {
    if is_tested and remark.fits(answer) and is_right_enough(sheet, answer, remark.subject) { fits }
  } by {
    stays_true(remark, sheet, head, branch, answer)
  }

  if not is_tested { :untested } else if fits { :agrees } else { :disagrees }
}

// This is the README's table for a remark that someone had so many elder siblings.
spec fn mark_for_rank(sheet: Sheet, child: Person, elders: Int) -> Standing {
  require 0 <= child < sheet.parents.size

  if sheet.parents[child] is none { return :untested }
  if birth_rank_on(sheet, child) == elders { return :agrees }
  if birth_rank_on(sheet, child) > elders or is_complete(sheet) { :disagrees } else { :untested }
}

// Anyone who still needs a parent might be an elder sibling. So a third child can't be ranked until
// two are ahead of them, unless there's nobody left to add.
fn has_enough_elders(sheet: Sheet, child: Person, elders: Int) -> Bool {
  claim result
    == (sheet.parents[child] is not none
      and (birth_rank_on(sheet, child) >= elders or is_complete(sheet)))

  parent = sheet.parents[child] else return false
  brood = sheet.children(parent)
  ahead = brood.find(child) else panic("a child is among their parent's children")
  proof brood_is_ranked(sheet, parent, brood, ahead)
  ahead >= elders or sheet.unplaced().is_empty()
}

// The youngest of three can't be ranked until there are three, unless there's nobody left to add.
fn has_enough_siblings(sheet: Sheet, child: Person, elders: Int) -> Bool {
  parent = sheet.parents[child] else return false
  sheet.children(parent).size > elders or sheet.unplaced().is_empty()
}

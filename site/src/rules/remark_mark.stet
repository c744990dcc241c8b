// The mark beside a remark, which goes by both the player's tree and their line of succession.
import ./gossip { Remark }
import ./line { is_right_line, line_puts_ahead }
import ./sheet { Sheet, has_no_mistake, is_complete }
import ./tree { Person, Tree, founder, is_tree }
import ./verdict { Standing, standing }

pub type RemarkMark = by_tree(Standing) | against_line

// The line can only turn a remark red, only one that the tree hasn't already, and only while some
// royal still needs a parent.
pub fn mark_remark(remark: Remark, sheet: Sheet, line: [Person]) -> RemarkMark {
  claim (result is :against_line)
    == (not is_complete(sheet)
      and has_wrong_way_round(line, remark)
      and standing(remark, sheet) != :disagrees)
  claim result is :against_line or result == :by_tree(standing(remark, sheet))

  // Once everyone has a parent, the seal that's drawn is green if the remark is true of the tree,
  // and red if it isn't. That leaves out the founder's birth rank, which is never gossip.
  claim if is_complete(sheet)
      and not (remark.subject == founder and remark.fact is :born(_) | :youngest(_)) {
    result.seal() == (if remark.fits(sheet.branch(founder)) { :agrees } else { :disagrees })
  }

  // "Your line disagrees" means that the line itself is wrong, whatever the tree has.
  claim every answer: Tree {
    if is_tree(answer, answer.size) and remark.fits(answer) and is_right_line(line, answer) {
      result is not :against_line
    }
  }

  // So any red mark means a mistake in the line, the ticks or the order of siblings.
  claim every answer: Tree {
    if remark.fits(answer) and has_no_mistake(sheet, answer) and is_right_line(line, answer) {
      result.seal() != :disagrees
    }
  }

  prove every answer: Tree {
    if is_tree(answer, answer.size) and remark.fits(answer) and is_right_line(line, answer) {
      not is_against_line(remark, line)
    }
  } by {
    if remark.precedence() is some((ahead, behind)) and line_puts_ahead(line, behind, ahead) {
      gossip.precedence_is_true(remark, answer, ahead, behind)
    }
  }

  so_far = standing(remark, sheet)
  if so_far is :disagrees or sheet.unplaced().is_empty() { return :by_tree(so_far) }
  if is_against_line(remark, line) { :against_line } else { :by_tree(so_far) }
}

// Returns which of the three seals is drawn for this mark.
pub fn RemarkMark.seal(self) -> Standing {
  claim (result is :agrees) == (self == :by_tree(:agrees))
  claim (result is :untested) == (self == :by_tree(:untested))

  match self {
    :by_tree(so_far) => so_far
    :against_line => :disagrees
  }
}

fn is_against_line(remark: Remark, line: [Person]) -> Bool {
  remark.precedence() is some((ahead, behind)) and line_puts_ahead(line, behind, ahead)
}

// This is the README's list of the remarks that say who stands ahead.
spec fn has_wrong_way_round(line: [Person], remark: Remark) -> Bool {
  other = remark.fact.other() else return false
  is_forebear = remark.fact is :kin_to(_, kin) and kin.up == 0 and kin.down >= 1
  is_offspring = remark.fact is :kin_to(_, kin) and kin.down == 0 and kin.up >= 1
  if is_forebear or remark.fact is :elder_sibling_of(_) {
    line_puts_ahead(line, other, remark.subject)
  } else {
    (is_offspring or remark.fact is :descended_from(_))
      and line_puts_ahead(line, remark.subject, other)
  }
}

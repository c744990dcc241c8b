// The mark beside a remark, which goes by both the player's tree and their line of succession.
import ./gossip { Remark }
import ./line { stands_ahead }
import ./sheet { Sheet }
import ./tree { Person }
import ./verdict { Standing, standing }

pub type RemarkMark = by_tree(Standing) | against_line

// The line can only turn a remark red, and only one that the tree hasn't already.
pub fn mark_remark(remark: Remark, sheet: Sheet, line: [Person]) -> RemarkMark {
  so_far = standing(remark, sheet)
  if so_far != :disagrees and is_against_line(remark, line) { return :against_line }
  :by_tree(so_far)
}

// Returns which of the three seals is drawn for this mark.
pub fn RemarkMark.seal(self) -> Standing {
  match self {
    :by_tree(so_far) => so_far
    :against_line => :disagrees
  }
}

fn is_against_line(remark: Remark, line: [Person]) -> Bool {
  remark.precedence() is some((ahead, behind)) and stands_ahead(line, behind, ahead)
}

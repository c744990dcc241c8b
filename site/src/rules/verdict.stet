// Judges the tree that the player proclaims.
import ./chronicle { Dispute }
import ./gossip { Remark }
import ./puzzle { Puzzle }
import ./sheet { Sheet, is_complete, shows, shows_a_tree_once_complete, shows_only_one_tree }
import ./tree { Seat, founder, is_tree }

pub type Verdict = solved | wrong_succession(Dispute) | against_gossip(Remark)

// The verdict goes by the evidence alone, so that a refusal can always be explained. That comes to
// the same as comparing the tree with the answer.
pub fn judge(puzzle: Puzzle, family: [Seat]) -> Verdict {
  claim if is_tree(family, puzzle.answer.size) { (result is :solved) == (family == puzzle.answer) }
  claim match result {
    :solved => puzzle.evidence.fits(family)
    :wrong_succession(dispute) => dispute == puzzle.evidence.chronicle.first_dispute(family)
    :against_gossip(remark) => {
      puzzle.evidence.chronicle.fits(family)
        and puzzle.evidence.gossip.has(remark)
        and not remark.fits(family)
    }
  }

  evidence = puzzle.evidence
  if evidence.chronicle.first_dispute(family) is some(dispute) { return :wrong_succession(dispute) }
  broken = evidence.gossip.first_where(remark => not remark.fits(family)) else return :solved
  :against_gossip(broken)
}

// Judges the tree that's on the sheet, or returns none if someone still needs a parent. It's solved
// just when the sheet has the answer's parents and the answer's order of siblings.
pub fn judge_sheet(puzzle: Puzzle, sheet: Sheet) -> Verdict? {
  require sheet.parents.size == puzzle.answer.size
  claim (result is none) == not is_complete(sheet)
  claim (result is some(:solved)) == shows(sheet, puzzle.answer)
  claim if result is some(verdict) { verdict == judge(puzzle, sheet.branch(founder)) }

  proof if shows(sheet, puzzle.answer) { shows_a_tree_once_complete(sheet, puzzle.answer) }
  if not sheet.unplaced().is_empty() { return none }
  family = sheet.branch(founder)
  proof if shows(sheet, puzzle.answer) { shows_only_one_tree(sheet, family, puzzle.answer) }
  judge(puzzle, family)
}

// The player's saved work on one puzzle, and every way in which it can change.
import storage
import ./address { PuzzleId }
import ./attempt { Attempt, one_more }
import ./history { History }
import ./rules/puzzle { Puzzle }
import ./rules/sheet { Sheet }
import ./rules/verdict { Verdict, judge_sheet }

// `on.move_on` is called when this tab changes or proclaims the sheet, and when another tab saves.
pub helper saved_work(id: PuzzleId, puzzle: Puzzle, on.move_on) {
  var history = History()

  live saved =
    storage.slot("{id.level.name}-{id.dynasty}", Attempt {}, on.outside_change: follow_other_tab())

  live attempt = @saved.value
  pub live sheet = @attempt.sheet_of_size(id.level.size)
  pub live can_undo = @history.can_undo(@attempt)
  pub live can_redo = @history.can_redo()
  pub live summary = @attempt.summary()

  pub live verdict: Verdict? = if @attempt.is_proclaimed {
    judge_sheet(puzzle, @sheet)
  } else {
    none
  }

  pub live is_solved = @verdict is some(:solved)

  // A solved sheet is sealed, and a write that changes nothing is no step for Undo.
  pub fn write(take next: Sheet) {
    if not @is_solved and next != @sheet { save_new_sheet(@history.make(@attempt, :write(next))) }
  }

  pub fn start_over() {
    if not @sheet.is_blank() { save_new_sheet(@history.make(@attempt, :wipe)) }
  }

  pub fn undo() { save_new_sheet(@history.undo(@attempt) else return) }

  pub fn redo() { save_new_sheet(@history.redo(@attempt) else return) }

  // Those four are the only ways in which this tab changes the sheet.
  fn save_new_sheet(next: Attempt) {
    if @is_solved and next.wiped != @attempt.sheet { panic("a solved sheet can only be wiped") }
    on.move_on()
    save_unless_stale(next)
  }

  // Returns whether the tree is the true one.
  pub fn proclaim() -> Bool {
    is_right = (judge_sheet(puzzle, @sheet) else return false) is :solved
    refusals = if is_right { @attempt.refusals } else { one_more(@attempt.refusals) }
    on.move_on()
    save_unless_stale(Attempt { ..@attempt, is_proclaimed: true, refusals })
    if is_right { @history = History() }
    is_right
  }

  pub fn count_hint() {
    save_unless_stale(Attempt { ..@attempt, hints: one_more(@attempt.hints) })
  }

  // `next` was made from what this tab last saw. If another has saved since, its work stands.
  fn save_unless_stale(next: Attempt) {
    seen = @attempt
    @saved.change(newest => if newest == seen { newest = next })
  }

  // Undo mustn't take back what was done there.
  fn follow_other_tab() {
    @history = History()
    on.move_on()
  }
}

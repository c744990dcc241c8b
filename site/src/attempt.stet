// What's saved of the player's work on one puzzle.
import json { Json }
import ./rules/sheet { Sheet }

// A new or a wiped puzzle saves no `sheet`, so other files read it with `sheet_of_size`.
// `is_proclaimed` says that this very sheet has been put to the herald. The verdict isn't saved,
// since it can be worked out again. `wiped` is the sheet that "Start over" took away. It goes as
// soon as there's another, so that it can never come back over newer work.
pub data Attempt {
  sheet: Sheet? = none,
  is_proclaimed: Bool = false,
  refusals: Size = 0,
  hints: Size = 0,
  wiped: Sheet? = none,
} where sheet is none or wiped is none

pub Attempt is Json

// Returns a blank sheet if none is saved, or if the saved one is of some other size and so can't be
// for this puzzle.
pub fn Attempt.sheet_of_size(self, size: Int) -> Sheet {
  claim result.parents.size == size
  claim if @sheet is some(saved) and saved.parents.size == size { result == saved }

  if @sheet is some(saved) and saved.parents.size == size { saved } else { Sheet(size) }
}

pub type Change = write(Sheet) | wipe

// This is what Undo takes back, and Redo makes again. `before` is the sheet as it was saved.
pub type Step { before: Sheet?, change: Change }

pub fn Attempt.step_for(self, take change: Change) -> Step { Step { before: @sheet, change } }

// A wipe is the one step that's saved, and only until the sheet next changes.
pub fn Attempt.saved_step(self) -> Step? { Step { before: try @wiped, change: :wipe } }

pub fn Attempt.after(self, step: Step) -> Attempt {
  match step.change {
    :write(sheet) => @with_sheet(sheet)
    :wipe => Attempt { ..@with_sheet(none), wiped: step.before }
  }
}

pub fn Attempt.before(self, step: Step) -> Attempt { @with_sheet(step.before) }

// A verdict is about one sheet, so it goes when that changes.
fn Attempt.with_sheet(self, take sheet: Sheet?) -> Attempt {
  Attempt { ..self, sheet, is_proclaimed: false, wiped: none }
}

// A count comes from storage, and so may already be as large as it can be.
pub fn one_more(count: Size) -> Size { Size.of(count + 1) else count }

pub fn Attempt.summary(self) -> Text {
  tries: Text = if @refusals == 0 { "at the first try" } else { "in {@refusals + 1} tries" }
  help: Text = if @hints == 0 { "no hints" } else { @hints.with_noun("hint", "hints") }
  "Solved {tries}, with {help}."
}

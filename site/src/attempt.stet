// What's saved of the player's work on one puzzle.
import json { Json }
import ./rules/sheet { Sheet }

// `is_proclaimed` says that this very sheet has been put to the herald. The verdict isn't saved,
// since it can be worked out again. `wiped` is the sheet that "Start over" took away. It goes as
// soon as there's another, so that it can never come back over newer work.
pub data Attempt {
  sheet: Sheet? = none,
  is_proclaimed: Bool = false,
  refusals: Size = 0,
  hints: Size = 0,
  wiped: Sheet? = none,
} where sheet is none or wiped is none

pub Attempt is Json

// A saved sheet of some other size can't be for this puzzle.
pub fn Attempt.sheet_for(self, size: Int) -> Sheet {
  claim result.parents.size == size
  claim if @sheet is some(saved) and saved.parents.size == size { result == saved }

  if @sheet is some(saved) and saved.parents.size == size { saved } else { Sheet(size) }
}

// A verdict is about one sheet, so it goes when that changes.
pub fn Attempt.with_sheet(self, take sheet: Sheet?) -> Attempt {
  Attempt { ..self, sheet, is_proclaimed: false, wiped: none }
}

pub fn Attempt.after_wipe(self) -> Attempt { Attempt { ..@with_sheet(none), wiped: @sheet } }

// A count comes from storage, and so may already be as large as it can be.
pub fn one_more(count: Size) -> Size { Size.of(count + 1) else count }

pub fn Attempt.summary(self) -> Text {
  tries: Text = if @refusals == 0 { "at the first try" } else { "in {@refusals + 1} tries" }
  help: Text = if @hints == 0 { "no hints" } else { @hints.with_noun("hint", "hints") }
  "Solved {tries}, with {help}."
}

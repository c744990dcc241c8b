// One tab's steps for Undo and Redo. Each move returns the attempt that it leads to.
import ./attempt { Attempt, Change, Step }

// Past this, the oldest step is forgotten.
const max_steps = 1000

// In both lists, the next step to be taken is last.
pub type History { done: List<Step>, undone: List<Step> }

pub fn History.new() -> History { History { done: [], undone: [] } }

pub fn History.can_undo(self, attempt: Attempt) -> Bool {
  not @done.is_empty() or attempt.saved_step() is not none
}

pub fn History.can_redo(self) -> Bool { not @undone.is_empty() }

pub fn History.make(edit self, attempt: Attempt, take change: Change) -> Attempt {
  step = attempt.step_for(change)
  @done.push(step)
  if @done.size > max_steps { _ = @done.remove(0) }
  @undone.clear()
  attempt.after(step)
}

// A tab that has no step of its own can still take back the one that's saved.
pub fn History.undo(edit self, attempt: Attempt) -> Attempt? {
  step = @done.pop() else try attempt.saved_step()
  @undone.push(step)
  attempt.before(step)
}

pub fn History.redo(edit self, attempt: Attempt) -> Attempt? {
  step = try @undone.pop()
  @done.push(step)
  attempt.after(step)
}

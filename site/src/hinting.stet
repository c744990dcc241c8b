// Searches for a hint, and holds it for as long as it's shown.
import tab
import worker
import ./rules/hint { Hint, next_hint }
import ./rules/puzzle { Puzzle }
import ./work { saved_work }

pub helper hinting(puzzle: Puzzle, work: saved_work) {
  pub var shown: Hint? = none
  pub live is_searching = ask.running

  // A hint for a large family can take many seconds to find, so a worker does it.
  pub action ask() {
    skip if running

    if work.is_solved or @shown is not none { return }
    (asked, sheet) = (puzzle, work.sheet)
    found = await worker.run(() => next_hint(asked, sheet)) else next_hint(asked, sheet)

    // A hint is counted as it's shown, and nobody would see it behind another tab.
    await until tab.visible
    @shown = found
    work.count_hint()
  }

  // An action would outlast the board that it's on. It would also go on after Back, if the player
  // left by the address bar and the browser kept the page.
  task end_search_on_leaving {
    on_exit(() => ask.stop())
    loop {
      await Window.wait_for(["pagehide"])
      ask.stop()
    }
  }

  pub fn follow() {
    given = @shown else return
    var next = copy work.sheet
    given.apply(puzzle, edit next)
    work.write(next)
  }

  pub fn put_away() {
    ask.stop()
    @shown = none
  }
}

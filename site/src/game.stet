// The state of one puzzle as it's being played.
import tab
import worker
import widgets/toasts
import ./address { PuzzleId }
import ./procession { procession }
import ./rules/chronicle { Dispute }
import ./rules/hint { Hint, next_hint }
import ./rules/line { line_on, put_in_line, take_out_of_line, true_line }
import ./rules/puzzle { Puzzle }
import ./rules/sheet { Link }
import ./rules/tree { Person, founder }
import ./shelf
import ./words/cast { Cast }
import ./work { saved_work }

pub helper game(id: PuzzleId) {
  pub live puzzle = Puzzle(id.level, id.dynasty)
  pub live chronicle = @puzzle.evidence.chronicle
  pub live cast = Cast(id.level, id.dynasty)
  pub live next_puzzle = shelf.next_unsolved(id)
  pub live roll = @chronicle.roll()

  pub live work = saved_work(id, @puzzle, on.move_on: drop_hint())
  pub live sheet = @work.sheet
  pub live family = @sheet.branch(founder)
  pub live is_complete = @sheet.unplaced().is_empty()
  pub live verdict = @work.verdict
  pub live is_solved = @work.is_solved
  pub live dispute: Dispute? = if @verdict is some(:wrong_succession(found)) { found } else { none }

  pub live line = if @is_solved { true_line(@puzzle.answer) } else { line_on(@sheet, @chronicle) }

  live parade = procession(@chronicle)
  pub live parade_moment: Int? = if @is_solved { @parade.moment } else { none }
  pub live is_celebrating = @is_solved and @parade.has_just_ended

  // The moment in the chronicle that's being shown, if any, and who wears the crown in the picture.
  pub live moment: Int? = if @is_solved { @parade_moment } else { @dispute?.moment }

  pub live wearer = if @is_solved {
    @chronicle.rulers[@moment else @chronicle.deaths.size]
  } else {
    @dispute?.claimant else founder
  }

  pub var hint: Hint? = none
  pub live is_thinking = ask_for_hint.running

  // Choosing the parent who's already chosen rubs the choice out.
  pub fn choose(link: Link) {
    if @is_solved { return }
    var next = copy @sheet
    if next.parents[link.child] == link.parent {
      next.unlink(link.child)
    } else if not next.link(link.child, link.parent) {
      (child, parent) = (@cast.name(link.child), @cast.name(link.parent))
      toasts.show(
        "Nobody can be their own ancestor, and you have {parent} descending from {child}.",
        kind: :warning,
      )
    }

    @work.write(next)
  }

  pub fn rule_out(link: Link) {
    var next = copy @sheet
    next.toggle_ruled_out(link)
    @work.write(next)
  }

  pub fn rank(siblings: List<Person>) {
    var next = copy @sheet
    next.rank(siblings)
    @work.write(next)
  }

  // `at` is how many will be ahead of them, or none to take them out.
  pub fn move_in_line(person: Person, at: Int?) {
    if @is_solved { return }
    var next = copy @sheet
    match at {
      some(ahead) => put_in_line(edit next, @chronicle, person, ahead)
      none => take_out_of_line(edit next, @chronicle, person)
    }

    @work.write(next)
  }

  // A hint for a large family can take ten seconds to find, so a worker does it.
  pub action ask_for_hint() {
    skip if running

    if @is_solved or @hint is not none { return }
    (asked, so_far) = (@puzzle, @sheet)
    found = await worker.run(() => next_hint(asked, so_far)) else next_hint(asked, so_far)

    // A hint is counted as it's shown, and nobody would see it behind another tab.
    await until tab.visible
    @hint = found
    @work.count_hint()
  }

  // An action would outlast the board that it's on. It would also go on after Back, if the player
  // left by the address bar and the browser kept the page.
  task end_search_on_leaving {
    on_exit(() => ask_for_hint.stop())
    loop {
      await Window.wait_for(["pagehide"])
      ask_for_hint.stop()
    }
  }

  pub fn follow_hint() {
    given = @hint else return
    var next = copy @sheet
    given.apply(@puzzle, edit next)
    @work.write(next)
  }

  fn drop_hint() {
    ask_for_hint.stop()
    @hint = none
  }

  pub fn proclaim() {
    if @work.proclaim() { @parade.play() }
  }

  // The shelf is saved apart from the sheet, so it may have missed an earlier win.
  task shelve_win {
    run while @is_solved

    shelf.note_solved(id)
  }

  pub fn replay() { @parade.play() }

  pub fn skip_parade() { @parade.end() }
}

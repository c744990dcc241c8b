// The state of one puzzle as it's being played.
import storage
import tab
import worker
import widgets/toasts
import ./address { PuzzleId }
import ./attempt { Attempt, one_more }
import ./history { History }
import ./procession { procession }
import ./rules/chronicle { Dispute }
import ./rules/hint { Hint, next_hint }
import ./rules/line { line_on, put_in_line, take_out_of_line, true_line }
import ./rules/puzzle { Puzzle }
import ./rules/sheet { Link, Sheet }
import ./rules/tree { Person, founder }
import ./rules/verdict { Verdict, judge_sheet }
import ./shelf
import ./words/cast { Cast }

pub helper game(id: PuzzleId) {
  pub live puzzle = Puzzle(id.level, id.dynasty)
  pub live chronicle = @puzzle.evidence.chronicle
  pub live cast = Cast(id.level, id.dynasty)
  pub live next_puzzle = shelf.next_unsolved(id)
  pub live roll = @chronicle.roll()

  var history = History()

  live saved =
    storage.slot("{id.level.name}-{id.dynasty}", Attempt {}, on.outside_change: follow_other_tab())

  pub live attempt = @saved.value
  pub live sheet = @attempt.sheet_of_size(id.level.size)
  pub live can_undo = @history.can_undo(@attempt)
  pub live can_redo = @history.can_redo()

  pub live family = @sheet.branch(founder)
  pub live is_complete = @sheet.unplaced().is_empty()

  pub live verdict: Verdict? = if @attempt.is_proclaimed {
    judge_sheet(@puzzle, @sheet)
  } else {
    none
  }

  pub live is_solved = @verdict is some(:solved)
  pub live dispute: Dispute? = if @verdict is some(:wrong_succession(found)) { found } else { none }

  pub live line = if @is_solved { true_line(@puzzle.answer) } else { line_on(@sheet, @chronicle) }

  live parade = procession(@chronicle)
  pub live parade_moment: Int? = if @is_solved { @parade.moment } else { none }
  pub live is_celebrating = @is_solved and @parade.has_just_ended

  // The moment in the chronicle that's being shown, if any, and who wears the crown in the picture.
  pub live moment: Int? = if @is_solved { @parade_moment } else { @dispute?.moment }

  pub live wearer = if @is_solved {
    @chronicle.rulers[@moment else @chronicle.deaths.size]
  } else {
    @dispute?.claimant else founder
  }

  pub var hint: Hint? = none
  pub live is_thinking = ask_for_hint.running

  // A solved sheet is sealed, and a write that changes nothing is no step for Undo.
  fn write(take next: Sheet) {
    if not @is_solved and next != @sheet { replace_sheet(@history.make(@attempt, :write(next))) }
  }

  // Every change that this tab makes to the sheet ends here. A hint is about one sheet, so it goes.
  fn replace_sheet(next: Attempt) {
    if @is_solved and next != @attempt.after(@attempt.step_for(:wipe)) {
      panic("a solved sheet can only be wiped")
    }

    drop_hint()
    save(next)
  }

  // `next` was made from what this tab last saw. If another has saved since, its work stands.
  fn save(next: Attempt) {
    seen = @attempt
    @saved.change(newest => if newest == seen { newest = next })
  }

  // Choosing the parent who's already chosen rubs the choice out.
  pub fn choose(link: Link) {
    if @is_solved { return }
    var next = copy @sheet
    if next.parents[link.child] == link.parent {
      next.unlink(link.child)
    } else if not next.link(link.child, link.parent) {
      (child, parent) = (@cast.name(link.child), @cast.name(link.parent))
      toasts.show(
        "Nobody can be their own ancestor, and you have {parent} descending from {child}.",
        kind: :warning,
      )
    }

    write(next)
  }

  pub fn rule_out(link: Link) {
    var next = copy @sheet
    next.toggle_ruled_out(link)
    write(next)
  }

  pub fn rank(siblings: List<Person>) {
    var next = copy @sheet
    next.rank(siblings)
    write(next)
  }

  // `at` is how many will be ahead of them, or none to take them out.
  pub fn move_in_line(person: Person, at: Int?) {
    if @is_solved { return }
    var next = copy @sheet
    match at {
      some(ahead) => put_in_line(edit next, @chronicle, person, ahead)
      none => take_out_of_line(edit next, @chronicle, person)
    }

    write(next)
  }

  pub fn undo() { replace_sheet(@history.undo(@attempt) else return) }

  pub fn redo() { replace_sheet(@history.redo(@attempt) else return) }

  // A hint for a large family can take ten seconds to find, so a worker does it.
  pub action ask_for_hint() {
    skip if running

    if @is_solved or @hint is not none { return }
    (asked, work) = (@puzzle, @sheet)
    found = await worker.run(() => next_hint(asked, work)) else next_hint(asked, work)

    // A hint is counted as it's shown, and nobody would see it behind another tab.
    await until tab.visible
    @hint = found
    save(Attempt { ..@attempt, hints: one_more(@attempt.hints) })
  }

  // An action would outlast the board that it's on. It would also go on after Back, if the player
  // left by the address bar and the browser kept the page.
  task end_search_on_leaving {
    on_exit(() => ask_for_hint.stop())
    loop {
      await Window.wait_for(["pagehide"])
      ask_for_hint.stop()
    }
  }

  pub fn follow_hint() {
    given = @hint else return
    var next = copy @sheet
    given.apply(@puzzle, edit next)
    write(next)
  }

  fn drop_hint() {
    ask_for_hint.stop()
    @hint = none
  }

  // Undo mustn't take back what was done there.
  fn follow_other_tab() {
    @history = History()
    drop_hint()
  }

  pub fn proclaim() {
    is_right = (judge_sheet(@puzzle, @sheet) else return) is :solved
    drop_hint()
    refusals = if is_right { @attempt.refusals } else { one_more(@attempt.refusals) }
    save(Attempt { ..@attempt, is_proclaimed: true, refusals })
    if not is_right { return }

    @history = History()
    @parade.play()
  }

  // The shelf is saved apart from the sheet, so it may have missed an earlier win.
  task shelve_win {
    run while @is_solved

    shelf.note_solved(id)
  }

  pub fn replay() { @parade.play() }

  pub fn skip_parade() { @parade.end() }

  pub fn start_over() {
    if not @sheet.is_blank() { replace_sheet(@history.make(@attempt, :wipe)) }
  }
}

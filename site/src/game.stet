// The state of one puzzle as it's being played.
import storage
import tab
import worker
import extra/undo
import widgets/toasts
import ./address { PuzzleId }
import ./attempt { Attempt, one_more }
import ./procession { procession }
import ./rules/chronicle { Dispute }
import ./rules/hint { Hint, next_hint }
import ./rules/line { line_on, put_in_line, take_out_of_line, true_line }
import ./rules/puzzle { Puzzle }
import ./rules/sheet { Link, Sheet }
import ./rules/tree { Person, founder }
import ./rules/verdict { Verdict, judge_sheet }
import ./shelf
import ./words/cast { Cast }

pub helper game(id: PuzzleId) {
  pub live puzzle = Puzzle(id.level, id.dynasty)
  pub live chronicle = @puzzle.evidence.chronicle
  pub live cast = Cast(id.level, id.dynasty)
  pub live next_puzzle = shelf.next_unsolved(id)
  pub live roll = @chronicle.roll()

  // This has the sheets as they're saved, where a new or a wiped one is none.
  var history = undo.History<Sheet?>.new()

  live saved =
    storage.slot("{id.level.name}-{id.dynasty}", Attempt {}, on.outside_change: follow_other_tab())

  pub live attempt = @saved.value
  pub live sheet = @attempt.sheet_for(id.level.size)
  pub live can_undo = @history.can_undo() or @attempt.wiped is not none
  pub live can_redo = @history.can_redo()

  pub live is_blank = @sheet.parents.all(parent => parent is none)
    and @sheet.ruled_out.is_empty()
    and @sheet.line.is_empty()

  pub live family = @sheet.branch(founder)
  pub live is_complete = @sheet.unplaced().is_empty()

  pub live verdict: Verdict? = if @attempt.is_proclaimed {
    judge_sheet(@puzzle, @sheet)
  } else {
    none
  }

  pub live is_solved = @verdict is some(:solved)
  pub live dispute: Dispute? = if @verdict is some(:wrong_succession(found)) { found } else { none }

  pub live line = if @is_solved { true_line(@puzzle.answer) } else { line_on(@sheet, @chronicle) }

  live parade = procession(@chronicle)
  pub live parade_moment: Int? = if @is_solved { @parade.moment } else { none }
  pub live is_celebrating = @is_solved and @parade.has_just_ended

  // The moment in the chronicle that's being shown, if any, and who wears the crown in the picture.
  pub live moment: Int? = if @is_solved { @parade_moment } else { @dispute?.moment }

  pub live wearer = if @is_solved {
    @chronicle.rulers[@moment else @chronicle.deaths.size]
  } else {
    @dispute?.claimant else founder
  }

  pub var hint: Hint? = none
  pub live is_thinking = ask_for_hint.running

  // Every edit of the sheet comes through here. A solved sheet is sealed, and takes none.
  fn write(take next: Sheet) {
    if not @is_solved and next != @sheet { take_step(@attempt.with_sheet(next)) }
  }

  // This is one step for Undo.
  fn take_step(next: Attempt) {
    @history.record(@attempt.sheet)
    show(next)
  }

  // A hint is about one sheet, so it goes when that changes.
  fn show(next: Attempt) {
    if @is_solved and next != @attempt.after_wipe() { panic("a solved sheet can only be wiped") }
    drop_hint()
    save(next)
  }

  // `next` was made from what this tab last saw. If another has saved since, its work stands.
  fn save(next: Attempt) {
    seen = @attempt
    @saved.change(newest => if newest == seen { newest = next })
  }

  // Choosing the parent who's already chosen rubs the choice out.
  pub fn choose(link: Link) {
    if @is_solved { return }
    var next = copy @sheet
    if next.parents[link.child] == link.parent {
      next.unlink(link.child)
    } else if not next.link(link.child, link.parent) {
      (child, parent) = (@cast.name(link.child), @cast.name(link.parent))
      toasts.show(
        "Nobody can be their own ancestor, and you have {parent} descending from {child}.",
        kind: :warning,
      )
    }

    write(next)
  }

  pub fn rule_out(link: Link) {
    var next = copy @sheet
    next.toggle_ruled_out(link)
    write(next)
  }

  pub fn rank(siblings: List<Person>) {
    var next = copy @sheet
    next.rank(siblings)
    write(next)
  }

  // `at` is how many will be ahead of them, or none to take them out.
  pub fn move_in_line(person: Person, at: Int?) {
    if @is_solved { return }
    var next = copy @sheet
    match at {
      some(ahead) => put_in_line(edit next, @chronicle, person, ahead)
      none => take_out_of_line(edit next, @chronicle, person)
    }

    write(next)
  }

  pub fn undo() {
    // A wipe is the one step that's saved, so it's there even if this tab has no history.
    if not @history.can_undo() and @attempt.wiped is some(wiped) { @history.record(wiped) }
    var next = copy @attempt.sheet
    if @history.undo(edit next) { show(@attempt.with_sheet(next)) }
  }

  pub fn redo() {
    var next = copy @attempt.sheet
    if not @history.redo(edit next) { return }

    // Only "Start over" leads to no sheet at all, and redoing it is as safe as pressing it.
    show(if next is none { @attempt.after_wipe() } else { @attempt.with_sheet(next) })
  }

  // A hint for a large family can take ten seconds to find, so a worker does it.
  pub action ask_for_hint() {
    skip if running

    if @is_solved or @hint is not none { return }
    (asked, work) = (@puzzle, @sheet)
    found = await worker.run(() => next_hint(asked, work)) else next_hint(asked, work)

    // A hint is counted as it's shown, and nobody would see it behind another tab.
    await until tab.visible
    @hint = found
    save(Attempt { ..@attempt, hints: one_more(@attempt.hints) })
  }

  // An action would outlast the board that it's on. It would also go on after Back, if the player
  // left by the address bar and the browser kept the page.
  task end_search_on_leaving {
    on_exit(() => ask_for_hint.stop())
    loop {
      await Window.wait_for(["pagehide"])
      ask_for_hint.stop()
    }
  }

  pub fn follow_hint() {
    given = @hint else return
    var next = copy @sheet
    given.apply(@puzzle, edit next)
    write(next)
  }

  fn drop_hint() {
    ask_for_hint.stop()
    @hint = none
  }

  // Undo mustn't take back what was done there.
  fn follow_other_tab() {
    @history.clear()
    drop_hint()
  }

  pub fn proclaim() {
    is_right = (judge_sheet(@puzzle, @sheet) else return) is :solved
    drop_hint()
    refusals = if is_right { @attempt.refusals } else { one_more(@attempt.refusals) }
    save(Attempt { ..@attempt, is_proclaimed: true, refusals })
    if not is_right { return }

    @history.clear()
    @parade.play()
  }

  // The shelf is saved apart from the sheet, so it may have missed an earlier win.
  task shelve_win {
    run while @is_solved

    shelf.note_solved(id)
  }

  pub fn replay() { @parade.play() }

  pub fn skip_parade() { @parade.end() }

  pub fn start_over() {
    if not @is_blank { take_step(@attempt.after_wipe()) }
  }
}

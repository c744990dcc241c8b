// One puzzle as it's being played. This joins the saved work, the hints and the procession, and
// turns the player's moves into sheets.
import widgets/toasts
import ./address { PuzzleId }
import ./hinting { hinting }
import ./procession { crown_procession }
import ./rules/chronicle { Dispute }
import ./rules/line { line_on, put_in_line, take_out_of_line, true_line }
import ./rules/puzzle { Puzzle }
import ./rules/sheet { Link }
import ./rules/tree { Person, founder }
import ./shelf
import ./words/cast { Cast }
import ./work { saved_work }

pub helper game(id: PuzzleId) {
  pub live puzzle = Puzzle(id.level, id.dynasty)
  pub live chronicle = @puzzle.evidence.chronicle
  pub live cast = Cast(id.level, id.dynasty)
  pub live next_puzzle = shelf.next_unsolved(id)
  pub live roll = @chronicle.roll()

  // A hint is about the work as it stood, so it goes when that moves on.
  pub live work = saved_work(id, @puzzle, on.move_on: @hints.put_away())
  pub live hints = hinting(@puzzle, @work)
  pub live procession = crown_procession(@chronicle, @work.is_solved)

  pub live sheet = @work.sheet
  pub live family = @sheet.branch(founder)
  pub live is_complete = @sheet.unplaced().is_empty()
  pub live verdict = @work.verdict
  pub live is_solved = @work.is_solved
  pub live dispute: Dispute? = if @verdict is some(:wrong_succession(found)) { found } else { none }
  pub live hint = @hints.shown

  pub live line = if @is_solved { true_line(@puzzle.answer) } else { line_on(@sheet, @chronicle) }

  // The moment in the chronicle that's being shown, if any, and who wears the crown in the picture.
  pub live moment: Int? = if @is_solved { @procession.moment } else { @dispute?.moment }

  pub live wearer = if @is_solved {
    @chronicle.rulers[@moment else @chronicle.deaths.size]
  } else {
    @dispute?.claimant else founder
  }

  // Choosing the parent who's already chosen rubs the choice out.
  pub fn choose(link: Link) {
    if @is_solved { return }
    var next = copy @sheet
    if next.parents[link.child] == link.parent {
      next.unlink(link.child)
    } else if not next.link(link.child, link.parent) {
      (child, parent) = (@cast.name(link.child), @cast.name(link.parent))
      toasts.show(
        "Nobody can be their own ancestor, and you have {parent} descending from {child}.",
        kind: :warning,
      )
    }

    @work.write(next)
  }

  pub fn rule_out(link: Link) {
    var next = copy @sheet
    next.toggle_ruled_out(link)
    @work.write(next)
  }

  pub fn rank(siblings: List<Person>) {
    var next = copy @sheet
    next.rank(siblings)
    @work.write(next)
  }

  // `at` is how many will be ahead of them, or none to take them out.
  pub fn move_in_line(person: Person, at: Int?) {
    if @is_solved { return }
    var next = copy @sheet
    match at {
      some(ahead) => put_in_line(edit next, @chronicle, person, ahead)
      none => take_out_of_line(edit next, @chronicle, person)
    }

    @work.write(next)
  }

  pub fn proclaim() {
    if @work.proclaim() { @procession.play() }
  }

  // The shelf is saved apart from the sheet, so it may have missed an earlier win.
  task shelve_win {
    run while @is_solved

    shelf.note_solved(id)
  }
}

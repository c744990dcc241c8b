// The state of one puzzle as it's being played.
import extra/undo
import widgets/toasts
import ./address { PuzzleId }
import ./rules/puzzle { Puzzle }
import ./rules/sheet { Link, Sheet }
import ./rules/tree { Person }
import ./words/cast { Cast }

pub helper game(id: PuzzleId) {
  pub live puzzle = Puzzle(id.level, id.dynasty)
  pub live chronicle = @puzzle.evidence.chronicle
  pub live cast = Cast(id.level, id.dynasty)
  pub live roll = @chronicle.roll()

  pub var sheet = Sheet(id.level.size)
  var history = undo.History<Sheet>.new()
  pub live can_undo = @history.can_undo()
  pub live can_redo = @history.can_redo()
  pub live is_blank = @sheet.parents.all(parent => parent is none) and @sheet.ruled_out.is_empty()

  // Every edit of the sheet comes through here, and is one step for Undo.
  fn write(take next: Sheet) {
    if next == @sheet { return }
    @history.record(@sheet)
    @sheet = next
  }

  // Choosing the parent who's already chosen rubs the choice out.
  pub fn choose(link: Link) {
    var next = copy @sheet
    if next.parents[link.child] == link.parent {
      next.unlink(link.child)
    } else if not next.link(link.child, link.parent) {
      (child, parent) = (@cast.name(link.child), @cast.name(link.parent))
      toasts.show(
        "Nobody can be their own ancestor, and you have {parent} descending from {child}.",
        kind: :warning,
      )
    }

    write(next)
  }

  pub fn rule_out(link: Link) {
    var next = copy @sheet
    next.toggle_ruled_out(link)
    write(next)
  }

  pub fn rank(siblings: List<Person>) {
    var next = copy @sheet
    next.rank(siblings)
    write(next)
  }

  pub fn undo() { @history.undo(edit @sheet) }

  pub fn redo() { @history.redo(edit @sheet) }

  pub fn start_over() { write(Sheet(id.level.size)) }
}

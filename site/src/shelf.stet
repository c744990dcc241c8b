// What's remembered across puzzles: where the player is in each level, and what they've solved.
import json { Json }
import router
import storage
import ./address { PuzzleId }
import ./rules/level { Level }

// `opened` has at most one puzzle for each level, and the latest is last.
data Shelf { opened: List<PuzzleId> = [], solved: List<PuzzleId> = [] }
Shelf is Json

live saved = storage.slot("shelf", Shelf {}, shows_notice: false)

pub fn last_opened() -> PuzzleId { @saved.value.opened.last() else address.first_puzzle }

pub fn last_opened_in(level: Level) -> PuzzleId {
  @saved.value.opened.first_where(id => id.level == level) else PuzzleId { level, dynasty: 1 }
}

pub fn is_solved(id: PuzzleId) -> Bool { @saved.value.solved.has(id) }

pub fn solved_count(level: Level) -> Int { @saved.value.solved.count(id => id.level == level) }

pub fn next_unsolved(after: PuzzleId) -> PuzzleId? {
  var id = try after.plus(1)
  while is_solved(id) { id = try id.plus(1) }
  id
}

pub fn note_opened(id: PuzzleId) {
  @saved.change(shelf => {
    shelf.opened.retain(other => other.level != id.level)
    shelf.opened.push(id)
  })
}

pub fn note_solved(id: PuzzleId) {
  @saved.change(shelf => if not shelf.solved.has(id) { shelf.solved.push(id) })
}

pub fn open(id: PuzzleId) { router.push(id.link()) }

import codec
import sha256 { Sha256 }
import ./rules/puzzle { Puzzle }
import ./words/cast { Cast }
import ./words/sentences { remark_clause }

// Digests the names, chronicles, gossip and answers of a level's first few dynasties, and its last.
fn fingerprint(level: Level, first_few: Int) -> Text {
  var hash = Sha256()
  for dynasty in List.filled_by(first_few, at => at + 1) + [last_dynasty] {
    (puzzle, cast) = (Puzzle(level, dynasty), Cast(level, dynasty))
    chronicle = puzzle.evidence.chronicle
    lines: List<Text> = [cast.house]
      + (chronicle.rulers + chronicle.deaths).map(person => cast.crowned_name(person))
      + puzzle.evidence.gossip.map(remark => remark_clause(cast, remark))
      + puzzle.answer.map(seat => "{seat.person} in generation {seat.place.size}")
    for line in lines { hash.add("{line}\n") }
  }

  codec.hex(hash.digest()[..8])
}

// Links and saved sheets name a puzzle by its address alone, so these mustn't change.
test "an address opens the puzzle that it always has" {
  set_time_limit(120s)
  expect fingerprint(:page, 100) == "d85c227679587f36"
  expect fingerprint(:squire, 50) == "1c830e5ba8b40024"
  expect fingerprint(:herald, 10) == "76039021ff5451fb"
  expect fingerprint(:chancellor, 3) == "d61151d0e6a2b61f"
}

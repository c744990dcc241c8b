// Which puzzle is which, and how a link names one.
import json { Json }
import ./rules/level { Level }

pub const last_dynasty = 999_999
pub type Dynasty = Int where 1 <= it <= last_dynasty

pub data PuzzleId { level: Level, dynasty: Dynasty }
pub PuzzleId is Json

pub const first_puzzle = PuzzleId { level: :page, dynasty: 1 }

// Reads the two parts of an address such as ?level=herald&dynasty=3.
pub fn PuzzleId.read(level: Str?, dynasty: Str?) -> PuzzleId? {
  PuzzleId {
    level: try Level.from_name(try level),
    dynasty: try Dynasty.of(try (try dynasty).to_int()),
  }
}

pub fn PuzzleId.link(self) -> Href { "?level={@level.name}&dynasty={@dynasty}" }

// Returns none beyond either end of the level.
pub fn PuzzleId.plus(self, steps: Int) -> PuzzleId? {
  PuzzleId { level: @level, dynasty: try Dynasty.of(@dynasty + steps) }
}

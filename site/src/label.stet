// Fits a relation, such as "great-aunt", into the room under someone's name.

// These are measured from someone's spot, at a scale of 1. So `left` is negative.
pub data Room { left: F64, right: F64, top: F64, bottom: F64 }

// `x` is the middle of each line, and `size` is the font's.
pub data Label { lines: List<Text>, size: F64, x: F64, top: F64 }

// This is the size of the names.
const largest_size = 20.0

// A label that's further to one side than this wouldn't seem to belong to its name.
const largest_shift = 20.0

// These are fractions of the font's size. The width is an estimate, on the generous side.
const letter_width = 0.48
const above_baseline = 0.89
const below_baseline = 0.22
const line_spacing = 0.95

// Sets the words on one line or on two, whichever allows the larger letters.
pub fn Label.new(words: Str, room: Room) -> Label {
  (whole, broken) = (fitted([words], room), fitted(wrapped(words), room))
  if broken.size > whole.size { broken } else { whole }
}

pub fn Label.baseline(self, line: Int) -> F64 {
  @top + (above_baseline + F64(line) * line_spacing) * @size
}

pub fn Label.bottom(self) -> F64 { @baseline(@lines.size - 1) + below_baseline * @size }

fn fitted(take lines: List<Text>, room: Room) -> Label {
  across = F64(lines.map(line => line.char_count()).max() else 0) * letter_width
  down = above_baseline + F64(lines.size - 1) * line_spacing + below_baseline
  width = min(room.right - room.left, 2.0 * (min(-room.left, room.right) + largest_shift))
  size = min(largest_size, min(width / across, (room.bottom - room.top) / down))

  // It's centered under the name, unless that would take it out of the room.
  half = across * size / 2.0
  Label { lines, size, x: min(max(0.0, room.left + half), room.right - half), top: room.top }
}

// No relation with this many letters is wider than "granddaughter", which can't be broken.
const longest_line = 13

// Breaks a long relation in two, after "cousin" or the last "great-".
fn wrapped(note: Str) -> List<Text> {
  if note.is_empty() { return [] }
  if note.size <= longest_line { return [note] }
  if note.cut_text("cousin ") is (before, some(after)) { return ["{before}cousin", after] }
  if note.cut_last('-') is (before, some(after)) { ["{before}-", after] } else { [note] }
}

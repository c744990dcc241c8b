// Works out where everyone stands in the picture of the player's tree.
import ./label { Label, Room }
import ./rules/sheet { Sheet }
import ./rules/tree { Person, founder }

pub const width = 600.0
pub const height = 560.0

// At a scale of 1, someone and their name need this much room. Their face is a little above the
// middle of it.
const cell_width = 92.0
const cell_height = 116.0
const face_height = 52.0

// These are distances below a spot. A name moves up to make room for a label, and a parent's label
// has to end above the lines to their children.
const name_bottom = 55.0
const label_top = 36.0
const parents_label_bottom = 67.0
const label_bottom = 79.0

const line_clearance = 6.0

const margin = 14.0
const largest_scale = 1.4
const widest_spread = 1.5
const bench_scale = 0.95
const bench_seats = 7
const bench_row_height = 88.0
const bench_title_height = 28.0

// This is the middle of someone's face, and how large they're drawn.
pub data Spot { x: F64, y: F64, scale: F64 }

// `spots` has one for each person. Those with no relatives yet wait on a bench along the bottom.
pub data Layout { spots: List<Spot>, bench: List<Person>, bench_top: F64 }

data Cell { person: Person, column: F64, row: Int }

// `roll` lists everyone, in the order in which loose branches and the bench are drawn.
pub fn Layout.new(sheet: Sheet, roll: [Person]) -> Layout {
  loose = roll.filter(person => person != founder and sheet.parents[person] is none)
  bench = loose.filter(person => sheet.children(person).is_empty())

  var cells = List<Cell>(), columns = 0.0
  _ = arrange(sheet, founder, 0, edit columns, edit cells)
  for head in loose {
    if not bench.has(head) { _ = arrange(sheet, head, 1, edit columns, edit cells) }
  }

  bench_rows = bench.size.ceil_div(bench_seats)
  bench_top = if bench.is_empty() {
    height
  } else {
    height - bench_title_height - F64(bench_rows) * bench_row_height
  }

  var spots = List.filled(roll.size, Spot { x: 0.0, y: 0.0, scale: 0.0 })
  fit(cells, columns, bench_top, edit spots)
  seat_bench(bench, bench_rows, bench_top, edit spots)
  Layout { spots, bench, bench_top }
}

// Each childless person takes the next free column, and a parent stands midway between their eldest
// and their youngest. It returns this person's column.
fn arrange(
  sheet: Sheet,
  person: Person,
  row: Int,
  edit columns: F64,
  edit cells: List<Cell>,
) -> F64 {
  var below = List<F64>()
  for child in sheet.children(person) {
    below.push(arrange(sheet, child, row + 1, edit columns, edit cells))
  }

  if below.is_empty() {
    below.push(columns)
    columns += 1.0
  }

  column = (below[0] + below[below.size - 1]) / 2.0
  cells.push(Cell { person, column, row })
  column
}

// Scales the cells to fill the picture above `bottom`, and centers them there.
fn fit(cells: [Cell], columns: F64, bottom: F64, edit spots: List<Spot>) {
  rows = F64(1 + (cells.map(cell => cell.row).max() else 0))
  (across, down) = (columns * cell_width, rows * cell_height)
  scale = min(largest_scale, min((width - 2.0 * margin) / across, (bottom - 2.0 * margin) / down))

  // A tall, thin tree is spread out sideways.
  spacing = min(cell_width * scale * widest_spread, (width - 2.0 * margin) / columns)
  (left, top) = ((width - columns * spacing) / 2.0, (bottom - down * scale) / 2.0)
  for cell in cells {
    x = left + (cell.column + 0.5) * spacing
    y = top + (F64(cell.row) * cell_height + face_height) * scale
    spots[cell.person] = Spot { x, y, scale }
  }
}

fn seat_bench(bench: [Person], rows: Int, top: F64, edit spots: List<Spot>) {
  if bench.is_empty() { return }
  var y = top + bench_title_height + 34.0 * bench_scale
  for row in bench.chunks(bench.size.ceil_div(rows)) {
    for seat, person in row {
      from_middle = F64(seat) - F64(row.size - 1) / 2.0
      x = width / 2.0 + from_middle * (width - 2.0 * margin) / F64(bench_seats)
      spots[person] = Spot { x, y, scale: bench_scale }
    }

    y += bench_row_height
  }
}

// `relations` and the result have an item for each person.
pub fn Layout.labels(self, sheet: Sheet, relations: [Text?]) -> List<Label?> {
  sheet.people()
    .map(person => relations[person].map(words => Label(words, @room_for(sheet, person))))
}

// A label shares its row with its neighbors, and keeps clear of the lines that lead to other
// people's children in the row below.
fn Layout.room_for(self, sheet: Sheet, person: Person) -> Room {
  spot = @spots[person]
  var left = -spot.x / spot.scale, right = (width - spot.x) / spot.scale
  for other, theirs in @spots {
    if other == person or sheet.parents[other] == person or @bench.has(other) { continue }
    across = (theirs.x - spot.x) / spot.scale
    reach = match ((theirs.y - spot.y) / spot.scale / cell_height).round().to_int() {
      some(0) => across.abs() / 2.0
      some(1) => across.abs() - line_clearance
      else => continue
    }

    if across < 0.0 { left = max(left, -reach) } else { right = min(right, reach) }
  }

  lowest = if sheet.children(person).is_empty() { label_bottom } else { parents_label_bottom }
  Room { left, right, top: label_top, bottom: min(lowest, (@bench_top - spot.y) / spot.scale) }
}

// An SVG path from under a parent's name, or their label if they have one, to the top of their
// child's face.
pub fn descent_path(parent: Spot, child: Spot, parents_label: Label?) -> Text {
  words_bottom = parents_label.map(label => label.bottom()) else name_bottom
  start = parent.y + (words_bottom + 4.0) * parent.scale
  bend = min(start + 9.0 * parent.scale, child.y - 40.0 * child.scale)
  end = child.y - 30.0 * child.scale
  "M{parent.x.to_fixed(1)} {start.to_fixed(1)}V{bend.to_fixed(1)}H{child.x.to_fixed(1)}V{end.to_fixed(1)}"
}

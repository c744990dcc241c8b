// The pieces that a family tree is drawn from. They all go inside an <svg>.
import ../layout { Spot, descent_path }
import ../words/cast { Royal }
import ./portrait { Face }

// Its children glide to wherever the spot moves.
pub view Placed(spot: Spot, children: view(), ...g) {
  <g
    class="placed"
    style.translate="{spot.x.round_to(1)}px {spot.y.round_to(1)}px"
    style.scale={spot.scale}
    ...
  >
    children()
  </g>
}

pub view Descent(parent: Spot, child: Spot, ...path) {
  <path class="descent" d={descent_path(parent, child)} .../>
}

// A claimant was passed over in a dispute, in favor of the one who was crowned.
pub type Halo = bare | chosen | claimant | crowned

// `note` goes under the name, in smaller letters.
pub view Figure(
  royal: Royal,
  name: Str,
  number: Int?,
  note: Str = "",
  halo: Halo = :bare,
  is_dead: Bool = false,
) {
  <g class="figure {halo.name}" class.dead={is_dead}>
    <circle class="halo" r="33"/>
    <g class="likeness"><Face royal={royal}/></g>
    if number is some(shown) {
      <g class="reign" transform="translate(26 18)"><circle r="10"/><text y="5">"{shown}"</text></g>
    }
    <text class="name" y="50">
      if is_dead { "†" } {name}
    </text>
    note_top = if name.is_empty() { 50 } else { 66 }
    for at, line in wrapped(note) key at { <text class="note" y={note_top + at * 14}>{line}</text> }
  </g>
}

const longest_line = 17

// Breaks a long relation in two, after "cousin" or the last "great-".
fn wrapped(note: Str) -> List<Text> {
  if note.is_empty() { return [] }
  if note.size <= longest_line { return [note] }
  if note.cut_text("cousin ") is (before, some(after)) { return ["{before}cousin", after] }
  if note.cut_last('-') is (before, some(after)) { ["{before}-", after] } else { [note] }
}

// The pieces that a family tree is drawn from. They all go inside an <svg>.
import ../label { Label }
import ../layout { Spot, descent_path }
import ../words/cast { Royal }
import ./portrait { Face }

// Its children glide to wherever the spot moves.
pub view Placed(spot: Spot, children: view(), ...g) {
  <g
    class="placed"
    style.translate="{spot.x.round_to(1)}px {spot.y.round_to(1)}px"
    style.scale={spot.scale}
    ...
  >
    children()
  </g>
}

pub view Descent(parent: Spot, child: Spot, parents_label: Label?, ...path) {
  <path class="descent" d={descent_path(parent, child, parents_label)} .../>
}

// A claimant was passed over in a dispute, in favor of the one who was crowned.
pub type Halo = bare | chosen | claimant | crowned

// If there's both a name and a label, the face shrinks to make room for them.
pub view Figure(
  royal: Royal,
  name: Str,
  number: Int?,
  label: Label?,
  halo: Halo = :bare,
  is_dead: Bool = false,
) {
  is_small = label is not none and not name.is_empty()

  <g class="figure {halo.name}" class.dead={is_dead}>
    <g transform={if is_small { "translate(0 -10) scale(0.7)" }}>
      <circle class="halo" r="33"/>
      <g class="likeness"><Face royal={royal}/></g>
    </g>
    if number is some(shown) {
      <g class="reign" transform={if is_small { "translate(24 1)" } else { "translate(26 18)" }}>
        <circle r="10"/><text y="5">"{shown}"</text>
      </g>
    }
    <text class="name" y={if is_small { 31 } else { 50 }}>
      if is_dead { "†" } {name}
    </text>
    if label is some(note) {
      for at, line in note.lines key at {
        <text class="note" x={note.x} y={note.baseline(at)} font-size={note.size}>{line}</text>
      }
    }
  </g>
}

// The picture of the player's family tree, which assembles as the grid is filled.
import ../game { game }
import ../layout { Layout, Spot, descent_path }
import ../rules/tree { Person, founder }
import ../words/sentences { describe_family }
import ./confetti { Confetti }
import ./portrait { Crown, Face }

pub view Tapestry(game: game) {
  live picture = Layout(game.sheet, game.roll)

  <svg
    class="tapestry"
    viewBox="0 0 {layout.width} {layout.height}"
    role="img"
    aria-label="Your family tree. {describe_family(game.cast, game.sheet, game.roll)}"
  >
    if not @picture.bench.is_empty() { <Bench top={@picture.bench_top}/> }
    for child in game.roll {
      parent = game.sheet.parents[child] else continue
      <path
        class="descent"
        data-child={game.cast.name(child)}
        d={descent_path(@picture.spots[parent], @picture.spots[child])}
      />
    }
    for person in game.roll {
      <Placed spot={@picture.spots[person]} data-name={game.cast.name(person)}>
        <Figure game={game} person={person} is_waiting={@picture.bench.has(person)}/>
      </Placed>
    }
    <Placed spot={@picture.spots[game.wearer]} data-wearer={game.cast.name(game.wearer)}>
      // A new key starts the hop afresh for each wearer.
      <g key={game.wearer} class="hop"><Crown/></g>
    </Placed>
    if game.is_celebrating { <Confetti/> }
  </svg>
}

view Placed(spot: Spot, children: view(), ...g) {
  <g
    class="placed"
    style.translate="{spot.x.round_to(1)}px {spot.y.round_to(1)}px"
    style.scale={spot.scale}
    ...
  >
    children()
  </g>
}

view Bench(top: F64) {
  <g class="bench" style.translate="0 {top}px">
    <rect width={layout.width} height={layout.height - top} rx="10"/>
    <text x={layout.width / 2.0} y="19">"Waiting for a place in the family"</text>
  </g>
}

view Figure(game: game, person: Person, is_waiting: Bool) {
  live reign = game.chronicle.reigns().find_where(reign => reign.monarch == person)
  live is_dead = game.moment is some(moment) and game.chronicle.is_dead(person, moment)

  <g
    class="figure"
    class.dead={@is_dead}
    class.claimant={game.dispute?.claimant == person}
    class.crowned={game.dispute?.crowned == person}
  >
    // A branch that isn't joined to the founder hangs from a loose thread.
    if person != founder and game.sheet.parents[person] is none and not is_waiting {
      <path class="loose" d="M0-32V-58"/>
    }
    <circle class="halo" r="33"/>
    <g class="likeness"><Face royal={game.cast.royals[person]}/></g>
    if @reign is some(at) {
      <g class="reign" transform="translate(26 18)">
        <circle r="10"/><text y="5">"{at + 1}"</text>
      </g>
    }
    <text class="name" y="49">
      if @is_dead { "†" } {game.cast.name(person)}
    </text>
  </g>
}

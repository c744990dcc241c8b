// The picture of the player's family tree, which assembles as the grid is filled.
import ../game { game }
import ../label { Label }
import ../layout { Layout }
import ../rules/tree { Person, founder }
import ../words/kin { relation_on }
import ../words/sentences { describe_family }
import ./confetti { Confetti }
import ./figure { Descent, Figure, Halo, Placed }
import ./portrait { Crown }

pub view Tapestry(game: game) {
  live picture = Layout(game.sheet, game.roll)

  // Everyone who's joined to this person is labeled with what they are to them.
  var chosen: Person? = none
  live relations =
    game.sheet.people().map(person => relation_on(game.sheet, game.cast, person, try @chosen))
  live labels = @picture.labels(game.sheet, @relations)

  <svg
    class="tapestry"
    viewBox="0 0 {layout.width} {layout.height}"
    role="group"
    aria-label="Your family tree. {describe_family(game.cast, game.sheet, game.roll)}"
  >
    if not @picture.bench.is_empty() { <Bench top={@picture.bench_top}/> }
    if @picture.bench.size == game.roll.size - 1 {
      <Welcome y={@picture.spots[founder].y + 108.0}/>
    }
    for child in game.roll {
      parent = game.sheet.parents[child] else continue
      <Descent
        parent={@picture.spots[parent]}
        child={@picture.spots[child]}
        parents_label={@labels[parent]}
        data-child={game.cast.name(child)}
      />
    }
    for person in game.roll {
      <Placed spot={@picture.spots[person]} data-name={game.cast.name(person)}>
        // A branch that isn't joined to the founder hangs from a loose thread.
        if game.sheet.unplaced().has(person) and not @picture.bench.has(person) {
          <path class="loose" d="M0-32V-58"/>
        }
        <Member
          game={game}
          person={person}
          relation={@relations[person]}
          label={@labels[person]}
          chosen={edit @chosen}
        />
      </Placed>
    }
    <Placed
      class="wearer"
      spot={@picture.spots[game.wearer]}
      data-wearer={game.cast.name(game.wearer)}
    >
      // A new key starts the hop afresh for each wearer.
      <g key={game.wearer} class="hop"><Crown/></g>
    </Placed>
    if game.procession.is_celebrating { <Confetti/> }
  </svg>
}

view Bench(top: F64) {
  <g class="bench" style.translate="0 {top}px">
    <rect width={layout.width} height={layout.height - top} rx="10"/>
    <text x={layout.width / 2.0} y="19">"Waiting for a place in the family"</text>
  </g>
}

view Welcome(y: F64) {
  <g class="welcome" transform="translate({layout.width / 2.0} {y})">
    <text>"Only the founder’s place is known."</text>
    <text y="28">"Tick a square in the grid, and the tree will grow here."</text>
  </g>
}

view Member(game: game, person: Person, relation: Text?, label: Label?, edit chosen: Person?) {
  live halo: Halo = match game.dispute {
    some(dispute) if dispute.claimant == person => :claimant
    some(dispute) if dispute.crowned == person => :crowned
    else => if @chosen == person { :chosen } else { :bare }
  }

  fn toggle() {
    @chosen = if @chosen == person { none } else { person }
  }

  <g
    class="member"
    role="button"
    tabindex="0"
    aria-label="{game.cast.name(person)}’s relatives"
    aria-description={relation else ""}
    aria-pressed={@chosen == person}
    on.click={toggle()}
    on.keydown.enter={if not event.repeat { toggle() }}
    on.keydown.space.prevent={if not event.repeat { toggle() }}
  >
    <Figure
      royal={game.cast.royals[person]}
      name={game.cast.name(person)}
      number={game.chronicle.monarchs().find(person).map(at => at + 1)}
      label={label}
      halo={@halo}
      is_dead={game.moment is some(moment) and game.chronicle.is_dead(person, moment)}
    />
  </g>
}

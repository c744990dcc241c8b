// The player's line of succession, with the uncrowned who aren't in it waiting at its end.
import extra/sortable { Sortable }
import ../game { game }
import ../rules/line { waiting, without }
import ../rules/marks/place_mark { clash }
import ../rules/tree { Person, founder }
import ../words/sentences { clash_title, explain_clash }
import ./objection { Objection }
import ./portrait { Portrait }
import ./seal { Seal }

// The line and those who wait are one list with a divider in it. So the same keys, and the same
// tap, move someone along the line, into it and out of it.
type Slot = royal(Person) | divider

pub view Lineup(game: game) {
  // The founder is left out, so that nobody can be put ahead of them.
  live slots = slots_for(game.line[1..])
    + (if game.is_solved { [] } else { [Slot.divider] })
    + slots_for(waiting(game.line, game.chronicle))

  fn move(made: sortable.Move<Slot>) {
    :royal(person) = made.id else return
    at = made.to.index + 1
    game.move_in_line(person, if at <= without(game.line, person).size { at } else { none })
  }

  <section class="panel lineup" aria-labelledby="line-title">
    <h2 id="line-title">"The line of succession"</h2>
    <div class="places">
      <Royal game={game} person={founder}/>
      <Sortable
        items={@slots}
        id={slot => slot}
        name={slot => if slot is :royal(person) { "{game.cast.name(person)}’s place" } else { "" }}
        label="The line after {game.cast.name(founder)}, and those who wait"
        flow={:across}
        on.move={move(value)}
      >
        view row(slot) {
          match slot {
            :royal(person) => <Royal game={game} person={person}/>
            :divider => <Fixed><span class="divider">"Waiting"</span></Fixed>
          }
        }
      </Sortable>
    </div>
  </section>
}

fn slots_for(people: [Person]) -> List<Slot> { people.map(person => Slot.royal(person)) }

view Royal(game: game, person: Person) {
  if game.is_solved or game.chronicle.rulers.has(person) {
    <Fixed><Tag game={game} person={person}/></Fixed>
  } else if clash(game.chronicle, game.sheet, game.line, person) is some(found) {
    <Objection
      title={clash_title(game.cast, person, found)}
      reason={explain_clash(game.cast, game.sheet, person, found)}
      cast={game.cast}
    >
      <Tag game={game} person={person} is_red/>
    </Objection>
  } else {
    <Tag game={game} person={person}/>
  }
}

// A row that holds this can't be lifted, since it hears no press and its handle is hidden.
view Fixed(children: view()) {
  <div class="fixed" on.pointerdown={event.stop_propagation()}>children()</div>
}

view Tag(game: game, person: Person, is_red: Bool = false) {
  <span
    class="tag"
    class.crowned={game.chronicle.rulers.has(person)}
    class.waiting={not game.line.has(person)}
    class.disagrees={is_red}
    class.hinted={game.hint is some(hint) and hint.is_about_place(person)}
  >
    <Portrait royal={game.cast.royals[person]}/><span>{game.cast.name(person)}</span>
    if is_red {
      <Seal standing={:disagrees} label="This place clashes" has_tooltip={false}/>
    }
  </span>
}

// A row for each set of siblings, which the player drags into order of birth.
import extra/sortable { Sortable }
import ../game { game }
import ../rules/tree { Person }
import ./portrait { Portrait }

pub view Siblings(game: game) {
  live parents = game.roll.filter(parent => game.sheet.children(parent).size > 1)

  <div class="panel-head">
    <h2>"Who was eldest?"</h2>
    <p>
      if @parents.is_empty() {
        "Siblings will line up here."
      } else if not game.is_solved {
        "Drag them into order, eldest first."
      }
    </p>
  </div>
  for parent in @parents { <Brood game={game} parent={parent}/> }
}

view Brood(game: game, parent: Person) {
  live children = game.sheet.children(parent)
  live title = "{game.cast.name(parent)}’s children"

  fn reorder(move: sortable.Move<Int>) {
    var order = copy @children
    move.apply(edit order, child => child)
    game.rank(order)
  }

  <div class="brood" inert={game.is_solved}>
    <h3>{@title}</h3>
    <Sortable
      items={@children}
      id={child => child}
      name={child => game.cast.royals[child].name}
      label={@title}
      flow={:across}
      on.move={reorder(value)}
    >
      view row(child) {
        <span class="sibling">
          <Portrait royal={game.cast.royals[child]}/>{game.cast.name(child)}
        </span>
      }
    </Sortable>
  </div>
}

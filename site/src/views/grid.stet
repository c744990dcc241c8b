// The grid of who was whose parent, with a row for each child and a column for each parent.
import icons { Icon }
import widgets/list_keys
import ../game { game }
import ../rules/line { is_shaded }
import ../rules/sheet { Link, Sheet }
import ../rules/tree { Person }
import ./portrait { Portrait }

// This is what a click on a square writes.
pub type Pen = parent | cross

type SquareState = blank | chosen | crossed | looping

fn state_of(sheet: Sheet, link: Link) -> SquareState {
  if sheet.parents[link.child] == link.parent { return :chosen }
  if sheet.ruled_out.has(link) { return :crossed }
  if sheet.can_link(link.child, link.parent) { :blank } else { :looping }
}

table description(state: SquareState, is_in_shade: Bool) -> Str? {
  :crossed | true  => "Ruled out, and shaded by your line"
  :crossed | false => "Ruled out"
  _        | true  => "Shaded by your line"
  _        | false => none
}

pub view Grid(game: game, pen: Pen) {
  live children = game.roll[1..].list()

  // Tab stops at just this square, and the arrow keys reach the others.
  var cursor = Link { child: game.roll[1], parent: game.roll[0] }

  fn move_cursor(event: KeyEvent) {
    Link { child, parent } = @cursor
    if list_keys.move_for(event.key, :row) is some(move) {
      @cursor.parent = step(move, game.roll, parent, child)
    } else if list_keys.move_for(event.key, :column) is some(move) {
      @cursor.child = step(move, @children, child, parent)
    } else {
      return
    }

    event.prevent_default()
    Window.focus("square-{@cursor.child}-{@cursor.parent}")
  }

  <table
    class="grid"
    role="grid"
    aria-label="Parents"
    style.--people={game.roll.size}
    on.keydown={move_cursor(event)}
  >
    <thead>
      <tr>
        <td class="corner"><span>"Parent →"</span><span>"Child ↓"</span></td>
        for parent in game.roll {
          <th scope="col">
            <div>
              <span>{game.cast.name(parent)}</span><Portrait royal={game.cast.royals[parent]}/>
            </div>
          </th>
        }
      </tr>
    </thead>
    <tbody>
      for child in @children {
        <tr
          class.hinted={game.hint is some(hint) and hint.child() == child}
          class.settled={game.sheet.parents[child] is not none}
        >
          <th scope="row">
            <div>
              <span>{game.cast.name(child)}</span><Portrait royal={game.cast.royals[child]}/>
            </div>
          </th>
          for parent in game.roll {
            link = Link { child, parent }
            <td class.same={child == parent}>
              if child != parent {
                <Square
                  game={game}
                  link={link}
                  pen={pen}
                  is_cursor={link == @cursor}
                  on.enter={@cursor = link}
                />
              }
            </td>
          }
        </tr>
      }
    </tbody>
  </table>
}

fn step(move: list_keys.Move, people: [Person], from: Person, skipping: Person) -> Person {
  to = list_keys.item_after(
    move,
    people.find(from),
    people.size,
    :stop,
    at => people[at] != skipping,
  )
  people[to else return from]
}

view Square(game: game, link: Link, pen: Pen, is_cursor: Bool, on.enter) {
  live state = state_of(game.sheet, link)
  live is_in_shade = is_shaded(game.line, link)
  live label = "{game.cast.name(link.child)}, child of {game.cast.name(link.parent)}"

  // A held key changes the square just once. The browser takes the menu key and Shift+F10 for a
  // right-click, so their repeats have to be stopped here.
  fn hear(event: KeyEvent) {
    if event.repeat {
      if event.key is "ContextMenu" | "F10" { event.prevent_default() }
    } else if event.key is "x" | "X" and not (event.ctrl or event.meta) {
      game.rule_out(link)
    }
  }

  <button
    id="square-{link.child}-{link.parent}"
    class="plain square {@state.name} robe-{game.cast.royals[link.parent].look.robe}"
    class.shaded={@is_in_shade}
    tabindex={if is_cursor { 0 } else { -1 }}
    aria-label={@label}
    aria-disabled={game.is_solved}
    aria-pressed={@state is :chosen}
    aria-description={description(@state, @is_in_shade)}
    on.focus={on.enter()}
    on.click={if pen is :parent { game.choose(link) } else { game.rule_out(link) }}
    on.contextmenu.prevent={game.rule_out(link)}
    on.keydown={hear(event)}
  >
    if @state is :chosen { <Icon name={icons.check}/> }
    if @state is :crossed { <Icon name={icons.x}/> }
  </button>
}

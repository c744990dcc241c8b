// The title, and the way to other puzzles.
import icons { Icon }
import widgets/tabs
import ../address { PuzzleId }
import ../rules/level { Level }
import ../shelf
import ./help { Help }
import ./portrait { Crown }

pub view Masthead(id: PuzzleId) {
  var is_helping = false

  <header class="masthead">
    <h1><svg viewBox="-22 -29 44 33" aria-hidden="true"><Crown/></svg>"The Order of the Crown"</h1>
    <tabs.Tabs
      id="levels"
      class="levels"
      aria-label="Level"
      items={Level.all}
      selected={id.level}
      on.select={if value != id.level { shelf.open(shelf.last_opened_in(value)) }}
    >
      view label(level) {
        solved = shelf.solved_count(level)
        <span class="level">
          {level.title}
          <small>
            if solved == 0 { " {level.size} royals" } else { " {solved} solved" }
          </small>
        </span>
      }
    </tabs.Tabs>
    <nav aria-label="Dynasties">
      <Step label="Previous dynasty" to={id.plus(-1)}><Icon name={icons.chevron_left}/></Step>
      <span class="dynasty">
        "Dynasty {id.dynasty}"
        if shelf.is_solved(id) {
          <span class="won" role="img" aria-label="Solved"><Icon name={icons.crown}/></span>
        }
      </span>
      <Step label="Following dynasty" to={id.plus(1)}><Icon name={icons.chevron_right}/></Step>
    </nav>
    <button class="ghost" on.click={@is_helping = true}>
      <Icon name={icons.scroll_text}/>"How to play"
    </button>
  </header>
  if @is_helping { <Help on.close={@is_helping = false}/> }
}

view Step(label: Str, to: PuzzleId?, children: view()) {
  <button
    class="ghost icon"
    aria-label={label}
    disabled={to is none}
    on.click={shelf.open(to else return)}
  >
    children()
  </button>
}

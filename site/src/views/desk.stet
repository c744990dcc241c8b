// Where the player writes: the grid, the order of siblings, and the tools for them.
import icons { Icon }
import ../game { game }
import ./grid { Grid, Pen }
import ./siblings { Siblings }

pub view Desk(game: game) {
  var pen = Pen.parent

  <section class="panel desk" aria-labelledby="desk-title">
    <div class="panel-head">
      <h2 id="desk-title">"Who was whose parent?"</h2>
      <p>
        if game.is_solved { "Signed and sealed." } else { "Tick one in each row." }
      </p>
    </div>
    <div class="tools">
      <div class="segmented" role="group" aria-label="Pen">
        <button class="small" aria-pressed={@pen is :parent} on.click={@pen = :parent}>
          <Icon name={icons.check}/>"Parent"
        </button>
        <button
          class="small"
          aria-pressed={@pen is :cross}
          data-tip="Or right-click a square"
          on.click={@pen = :cross}
        >
          <Icon name={icons.x}/>"Rule out"
        </button>
      </div>
      <Tool label="Undo" disabled={not game.work.can_undo} on.click={game.work.undo()}>
        <Icon name={icons.undo_2}/>
      </Tool>
      <Tool label="Redo" disabled={not game.work.can_redo} on.click={game.work.redo()}>
        <Icon name={icons.redo_2}/>
      </Tool>
      <Tool label="Start over" disabled={game.sheet.is_blank()} on.click={game.work.start_over()}>
        <Icon name={icons.eraser}/>
      </Tool>
    </div>
    <Grid game={game} pen={@pen}/>
    <Siblings game={game}/>
  </section>
}

view Tool(label: Str, children: view(), ...button) {
  <button class="ghost icon small" aria-label={label} data-tip={label} ...>children()</button>
}

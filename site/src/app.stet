import router
import site
import widgets/toasts
import widgets/tooltips
import ./address { PuzzleId }
import ./keys
import ./shelf
import ./views/board { Board }
import ./views/masthead { Masthead }

// The page works from any folder of a site.
const config = site.Config { base: "./" }

view Page() {
  // This is read just once, so that another tab's travels don't change the puzzle in this one.
  var resumed = shelf.last_opened()
  live linked = PuzzleId.read(router.query("level"), router.query("dynasty"))
  live id = @linked else @resumed

  // The address always names the puzzle, so that it can be sent to a friend.
  task keep_place {
    restart on @linked

    shelf.note_opened(@id)
    if @linked is none { router.replace(@id.link()) }
  }

  <div on.keydown={keys.hear(event)}>
    <Masthead id={@id}/>
    <main><Board key={@id} id={@id}/></main>
    <toasts.ToastList/>
    <tooltips.Tooltips/>
  </div>
}

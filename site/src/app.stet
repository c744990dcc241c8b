import router
import widgets/toasts
import widgets/tooltips
import ./address { PuzzleId }
import ./views/board { Board }

view Page() {
  live id = PuzzleId.read(router.query("level"), router.query("dynasty")) else address.first_puzzle

  <Board key={@id} id={@id}/>
  <toasts.ToastList/>
  <tooltips.Tooltips/>
}

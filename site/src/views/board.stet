// One puzzle, with its evidence and the player's work.
import widgets/tabs
import ../address { PuzzleId }
import ../game { game }
import ../keys
import ./desk { Desk }
import ./hall { Hall }
import ./lineup { Lineup }
import ./timeline { Timeline }
import ./whispers { Whispers }

pub view Board(id: PuzzleId) {
  live play = game(id)

  task obey_keys {
    run while keys.has_order

    while keys.take_order() is some(order) {
      match order {
        :undo => @play.work.undo()
        :redo => @play.work.redo()
        :hint => @play.hints.ask()
      }
    }
  }

  <title>"The House of {@play.cast.house} · The Order of the Crown"</title>
  <tabs.Panel id="levels" class="board">
    <div class="across">
      <Timeline game={@play}/>
      <Lineup game={@play}/>
    </div>
    <Whispers game={@play}/>
    <Desk game={@play}/>
    <Hall game={@play}/>
  </tabs.Panel>
}

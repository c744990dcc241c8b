// One puzzle, with its evidence and the player's work.
import ../address { PuzzleId }
import ../game { game }
import ./desk { Desk }
import ./hall { Hall }
import ./timeline { Timeline }
import ./whispers { Whispers }

pub view Board(id: PuzzleId) {
  live play = game(id)

  <title>"The House of {@play.cast.house} · The Order of the Crown"</title>
  <div class="board">
    <div class="across">
      <Timeline chronicle={@play.chronicle} cast={@play.cast} now={@play.moment}/>
    </div>
    <Whispers game={@play}/>
    <Desk game={@play}/>
    <div class="last"><Hall game={@play}/></div>
  </div>
}

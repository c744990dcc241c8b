import router
import ./address { PuzzleId }
import ./rules/puzzle { Puzzle }
import ./views/timeline { Timeline }
import ./views/whispers { Whispers }
import ./words/cast { Cast }

view Page() {
  live id = PuzzleId.read(router.query("level"), router.query("dynasty")) else address.first_puzzle

  <Board key={@id} id={@id}/>
}

view Board(id: PuzzleId) {
  live puzzle = Puzzle(id.level, id.dynasty)
  live cast = Cast(id.level, id.dynasty)

  <main class="board">
    <h1>"The House of {@cast.house}"</h1>
    <Timeline chronicle={@puzzle.evidence.chronicle} cast={@cast}/>
    <Whispers remarks={@puzzle.evidence.gossip} cast={@cast}/>
  </main>
}

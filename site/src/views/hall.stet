// Where the tree hangs.
import ../game { game }
import ./herald { Herald }
import ./tapestry { Tapestry }

pub view Hall(game: game) {
  <section class="panel hall dark" aria-labelledby="hall-title">
    <h2 id="hall-title">"The House of {game.cast.house}"</h2>
    <p>"Choose a face to see how the others are related."</p>
    <Tapestry game={game}/>
    <Herald game={game}/>
  </section>
}

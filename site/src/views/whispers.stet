// The court's gossip, who said it, and whether the player's tree agrees so far.
import ../game { game }
import ../rules/census { count_trees }
import ../rules/verdict { standing }
import ../words/sentences { remark_clause }
import ./prose { Prose }
import ./seal { Seal, caption }

pub view Whispers(game: game) {
  <section class="panel" aria-labelledby="gossip-title">
    <div class="panel-head">
      <h2 id="gossip-title">"Court gossip"</h2>
      <p>"Every word is true."</p>
    </div>
    <ul class="gossip">
      for at, remark in game.puzzle.evidence.gossip key at {
        voice = game.cast.voice(at)
        so_far = standing(remark, game.sheet)
        <li class={so_far.name} class.hinted={game.hint is some(hint) and hint.cites(at)}>
          <div>
            <small><cite>{voice.title}</cite>" {voice.opening}"</small>
            <p><Prose text="{remark_clause(game.cast, remark)}." cast={game.cast}/></p>
          </div>
          <Seal
            standing={so_far}
            role="img"
            aria-label={caption(so_far)}
            data-tip={caption(so_far)}
          />
        </li>
      }
    </ul>
    <p class="odds">
      "The chronicle alone allows {count_trees(game.chronicle).with_commas()} trees. With this gossip, just one remains."
    </p>
  </section>
}

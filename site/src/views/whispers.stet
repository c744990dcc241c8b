// The court's gossip, who said it, and whether the player's tree agrees so far.
import icons { Icon }
import ../game { game }
import ../rules/census { count_trees }
import ../rules/verdict { Standing, standing }
import ../words/sentences { remark_clause }
import ./prose { Prose }

table caption(standing: Standing) -> Str {
  :untested  => "Your tree doesn’t say yet"
  :agrees    => "Your tree agrees so far"
  :disagrees => "Your tree disagrees"
}

pub view Whispers(game: game) {
  <section class="panel" aria-labelledby="gossip-title">
    <div class="panel-head">
      <h2 id="gossip-title">"Court gossip"</h2>
      <p>"Every word is true."</p>
    </div>
    <ul class="gossip">
      for at, remark in game.puzzle.evidence.gossip key at {
        voice = game.cast.voice(at)
        so_far = standing(remark, game.sheet)
        <li class={so_far.name} class.hinted={game.hint is some(hint) and hint.cites(at)}>
          <div>
            <small><cite>{voice.title}</cite>" {voice.opening}"</small>
            <p><Prose text="{remark_clause(game.cast, remark)}." cast={game.cast}/></p>
          </div>
          <span class="seal" role="img" aria-label={caption(so_far)} data-tip={caption(so_far)}>
            if so_far is :agrees { <Icon name={icons.check}/> }
            if so_far is :disagrees { <Icon name={icons.x}/> }
          </span>
        </li>
      }
    </ul>
    <p class="odds">
      "The chronicle alone allows {count_trees(game.chronicle).with_commas()} trees. With this gossip, just one remains."
    </p>
  </section>
}

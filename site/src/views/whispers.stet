// The court's gossip, who said it, and whether the player's tree and line agree so far.
import widgets/floating { Placement }
import ../game { game }
import ../rules/census { count_trees }
import ../rules/marks/remark_mark { mark_remark }
import ../words/sentences { remark_clause }
import ./objection { Objection }
import ./prose { Prose }
import ./seal { Seal, remark_caption }

// Below a red mark, its words would cover the next remark's mark, and seem to be about that one.
const to_the_side = Placement { side: :right, align: :center, gap: 0 }

pub view Whispers(game: game) {
  <section class="panel" aria-labelledby="gossip-title">
    <div class="panel-head">
      <h2 id="gossip-title">"Court gossip"</h2>
      <p>"Every word is true."</p>
    </div>
    <ul class="gossip">
      for at, remark in game.puzzle.evidence.gossip key at {
        voice = game.cast.voice(at)
        mark = mark_remark(remark, game.sheet, game.line)
        (standing, caption) = (mark.seal(), remark_caption(mark))
        <li class={standing.name} class.hinted={game.hint is some(hint) and hint.cites(at)}>
          <div>
            <small><cite>{voice.title}</cite>" {voice.opening}"</small>
            <p><Prose text="{remark_clause(game.cast, remark)}." cast={game.cast}/></p>
          </div>
          if standing is :disagrees {
            <Objection title={caption} cast={game.cast} placement={to_the_side}>
              <Seal standing={standing} label={caption}/>
            </Objection>
          } else {
            <Seal standing={standing} label={caption}/>
          }
        </li>
      }
    </ul>
    <p class="odds">
      "The chronicle alone allows {count_trees(game.chronicle).with_commas()} trees. With this gossip, just one remains."
    </p>
  </section>
}

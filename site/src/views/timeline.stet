// The list of monarchs and the list of deaths, lined up so that each death is beside its reign.
import ../game { game }
import ../rules/chronicle { Reign }
import ../rules/marks/reign_mark { reign_dispute, reign_standing }
import ../rules/marks/standing { Standing }
import ../words/cast { Cast }
import ../words/sentences { better_claim, explain_dispute }
import ./objection { Objection }
import ./portrait { Portrait }
import ./seal { Seal, caption }

// The game's moment is picked out, by the reign that it's in and the death that brought it about.
pub view Timeline(game: game) {
  (chronicle, cast) = (game.chronicle, game.cast)

  <section class="panel" aria-labelledby="chronicle-title">
    <div class="panel-head">
      <h2 id="chronicle-title">"The chronicle"</h2>
      <p>
        "The crown passes to the eldest child’s whole line before any younger sibling’s, skipping the dead."
      </p>
    </div>
    <div
      class="timeline"
      class.long={chronicle.rulers.size > 8}
      style.--moments={chronicle.rulers.size}
    >
      <h3 id="monarchs-title">"Monarchs"</h3>
      <ol class="monarchs" aria-labelledby="monarchs-title">
        for at, reign in chronicle.reigns() key at {
          <MarkedReign game={game} reign={reign} at={at}/>
        }
      </ol>
      <h3 id="deaths-title">"Deaths"</h3>
      <ol class="deaths" aria-labelledby="deaths-title">
        for moment, person in chronicle.deaths key moment {
          <li class.now={game.moment == moment + 1}>
            <Portrait royal={cast.royals[person]}/>
            <span>
              <b>{cast.name(person)}</b>
              if person != chronicle.rulers[moment] { <small>" uncrowned"</small> }
            </span>
          </li>
        }
        <li class="living">
          <span>
            <small>"Still living: "</small>
            <b>{chronicle.survivors().map(person => cast.royals[person].name).join(", ")}</b>
          </span>
        </li>
      </ol>
    </div>
  </section>
}

view MarkedReign(game: game, reign: Reign, at: Int) {
  live so_far = reign_standing(game.chronicle, reign, game.sheet)
  live dispute = reign_dispute(game.chronicle, reign, game.sheet)

  <li
    style.--span={reign.last - reign.first + 1}
    class.disagrees={@so_far is some(:disagrees)}
    class.hinted={game.hint is some(hint) and hint.is_about_reign(at)}
    class.now={game.moment is some(moment) and reign.first <= moment <= reign.last}
  >
    if @dispute is some(dispute) {
      branch = game.sheet.branch(game.sheet.head_of(reign.monarch))
      <Objection
        title={better_claim(game.cast, dispute)}
        reason={explain_dispute(game.cast, game.chronicle, branch, dispute)}
        cast={game.cast}
      >
        <Monarch cast={game.cast} reign={reign} number={at + 1} so_far={@so_far}/>
      </Objection>
    } else {
      <Monarch cast={game.cast} reign={reign} number={at + 1} so_far={@so_far}/>
    }
  </li>
}

view Monarch(cast: Cast, reign: Reign, number: Int, so_far: Standing?) {
  <span class="monarch">
    <Portrait royal={cast.royals[reign.monarch]}/>
    <span>
      <small>"{number}. {cast.word(reign.monarch, "Queen", "King")} "</small>
      <b>{cast.name(reign.monarch)}</b>
    </span>
    if so_far is some(mark) {
      <Seal standing={mark} label={caption(mark)}/>
    }
  </span>
}

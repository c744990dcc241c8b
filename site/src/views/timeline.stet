// The list of monarchs and the list of deaths, lined up so that each death is beside its reign.
import ../rules/chronicle { Chronicle }
import ../words/cast { Cast }
import ./portrait { Portrait }

// `now` picks out a moment, by the reign that it's in and the death that brought it about.
pub view Timeline(chronicle: Chronicle, cast: Cast, now: Int?) {
  <section class="panel" aria-labelledby="chronicle-title">
    <div class="panel-head">
      <h2 id="chronicle-title">"The chronicle"</h2>
      <p>
        "The crown passes to the eldest child’s whole line before any younger sibling’s, skipping the dead."
      </p>
    </div>
    <div
      class="timeline"
      class.long={chronicle.rulers.size > 8}
      style.--moments={chronicle.rulers.size}
    >
      <h3 id="monarchs-title">"Monarchs"</h3>
      <ol class="monarchs" aria-labelledby="monarchs-title">
        for at, reign in chronicle.reigns() key at {
          <li
            style.--span={reign.last - reign.first + 1}
            class.now={now is some(moment) and reign.first <= moment <= reign.last}
          >
            <Portrait royal={cast.royals[reign.monarch]}/>
            <span>
              <small>"{at + 1}. {cast.word(reign.monarch, "Queen", "King")} "</small>
              <b>{cast.name(reign.monarch)}</b>
            </span>
          </li>
        }
      </ol>
      <h3 id="deaths-title">"Deaths"</h3>
      <ol class="deaths" aria-labelledby="deaths-title">
        for moment, person in chronicle.deaths key moment {
          <li class.now={now == moment + 1}>
            <Portrait royal={cast.royals[person]}/>
            <span>
              <b>{cast.name(person)}</b>
              if person != chronicle.rulers[moment] { <small>" uncrowned"</small> }
            </span>
          </li>
        }
        <li class="living">
          <span>
            <small>"Still living: "</small>
            <b>{chronicle.survivors().map(person => cast.royals[person].name).join(", ")}</b>
          </span>
        </li>
      </ol>
    </div>
  </section>
}

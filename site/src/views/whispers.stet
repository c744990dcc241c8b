// The court's gossip, and who said it.
import ../rules/gossip { Remark }
import ../words/cast { Cast }
import ../words/sentences { remark_clause }
import ./prose { Prose }

pub view Whispers(remarks: [Remark], cast: Cast) {
  <section class="panel" aria-labelledby="gossip-title">
    <div class="panel-head">
      <h2 id="gossip-title">"Court gossip"</h2>
      <p>"Every word is true."</p>
    </div>
    <ul class="gossip">
      for at, remark in remarks key at {
        voice = cast.voice(at)
        <li>
          <small><cite>{voice.title}</cite>" {voice.opening}"</small>
          <p><Prose text="{remark_clause(cast, remark)}." cast={cast}/></p>
        </li>
      }
    </ul>
  </section>
}

// What the herald has to say about the player's tree, and the buttons that go with it.
import icons { Icon }
import ../game { game }
import ../words/sentences { capitalized, explain_dispute, remark_clause }
import ./prose { Prose }

pub view Herald(game: game) {
  // The focus falls back to this box when the button that had it goes.
  <div tabindex="-1" class="herald" class.refused={game.verdict is not none and not game.is_solved}>
    <div class="message" role="status"><Message game={game}/></div>
    <div class="buttons">
      if game.verdict is none {
        <button class="gilt" disabled={not game.is_complete} on.click={game.proclaim()}>
          <Icon name={icons.crown}/>"Proclaim this tree"
        </button>
      }
    </div>
  </div>
}

view Message(game: game) {
  cast = game.cast

  match game.verdict {
    none => <p>{progress(game.sheet.unplaced().size)}</p>
    some(:solved) => <h3>"Long live {cast.crowned_name(game.chronicle.last_ruler())}!"</h3>
    some(:wrong_succession(dispute)) => {
      <h3>"{cast.name(dispute.claimant)} had the better claim"</h3>
      <p><Prose text={explain_dispute(cast, game.chronicle, game.family, dispute)} cast={cast}/></p>
    }
    some(:against_gossip(remark)) => {
      voice = cast.voice(
        game.puzzle.evidence.gossip.find(remark) else panic("a verdict quotes the gossip")
      )
      <h3>"{capitalized(voice.title)} objects"</h3>
      <p>
        <Prose
          text="Your tree crowns everyone in the right order, but it doesn’t bear out that {remark_clause(cast, remark)}."
          cast={cast}
        />
      </p>
    }
  }
}

table progress(unplaced: Int) -> Text {
  0    => "Everyone has a parent. Are the siblings in order?"
  1    => "1 royal still needs a parent."
  else => "{unplaced} royals still need a parent."
}

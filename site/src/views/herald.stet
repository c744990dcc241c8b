// What the herald has to say about the player's tree, and the buttons that go with it.
import icons { Icon }
import ../game { game }
import ../shelf
import ../words/advice { advice }
import ../words/sentences { better_claim, capitalized, explain_dispute, narrate, remark_clause }
import ./prose { Prose }

pub view Herald(game: game) {
  live is_refused = game.verdict is not none and not game.is_solved and game.hint is none

  // The focus falls back to this box when the button that had it goes.
  <div tabindex="-1" class="herald" class.refused={@is_refused}>
    <div class="message" role="status">
      if game.hints.is_searching {
        <p>"The archivist is searching the rolls…"</p>
      } else if game.hint is some(hint) {
        <p><Prose text={advice(game.cast, game.sheet, hint)} cast={game.cast}/></p>
      } else {
        <Message game={game}/>
      }
    </div>
    <div class="buttons">
      if game.is_solved { <SolvedButtons game={game}/> } else { <WorkingButtons game={game}/> }
    </div>
  </div>
}

view WorkingButtons(game: game) {
  if game.hint is none {
    <Button disabled={game.hints.is_searching} on.press={game.hints.ask()}>
      <Icon name={icons.lightbulb}/>"Hint"
    </Button>
  } else if game.hint != :ready {
    <Button on.press={game.hints.follow()}>"Do it for me"</Button>
  }
  if game.verdict is none {
    <Button class="gilt" disabled={not game.is_complete} on.press={game.proclaim()}>
      <Icon name={icons.crown}/>"Proclaim this tree"
    </Button>
  }
}

view SolvedButtons(game: game) {
  if game.procession.moment is not none {
    <Button on.press={game.procession.skip()}>"Skip"</Button>
    return
  }

  <Button on.press={game.procession.play()}><Icon name={icons.rotate_ccw}/>"Replay"</Button>
  if game.next_puzzle is some(next) {
    <Button class="gilt" on.press={shelf.open(next)}>"Next dynasty"</Button>
  }
}

// These buttons take each other's places, so the second half of a double-click is ignored.
view Button(children: view(), on.press, ...button) {
  <button on.click={if event.click_count < 2 { on.press() }} ...>
    children()
  </button>
}

view Message(game: game) {
  cast = game.cast

  match game.verdict {
    none => <p>{progress(game.sheet.unplaced().size)}</p>
    some(:solved) => if game.procession.moment is some(moment) {
      <h3>"The tree is true"</h3>
      <p><Prose text={narrate(cast, game.chronicle, game.family, moment)} cast={cast}/></p>
    } else {
      <h3>"Long live {cast.crowned_name(game.chronicle.last_ruler())}!"</h3>
      <p>{game.work.summary}</p>
    }
    some(:wrong_succession(dispute)) => {
      <h3>{better_claim(cast, dispute)}</h3>
      <p><Prose text={explain_dispute(cast, game.chronicle, game.family, dispute)} cast={cast}/></p>
    }
    some(:against_gossip(remark)) => {
      voice = cast.voice(
        game.puzzle.evidence.gossip.find(remark) else panic("a verdict quotes the gossip")
      )
      <h3>"{capitalized(voice.title)} objects"</h3>
      <p>
        <Prose
          text="Your tree crowns everyone in the right order, but it doesn’t bear out that {remark_clause(cast, remark)}."
          cast={cast}
        />
      </p>
    }
  }
}

table progress(unplaced: Int) -> Text {
  0    => "Everyone has a parent. Are the siblings in order?"
  1    => "1 royal still needs a parent."
  else => "{unplaced} royals still need a parent."
}

// Text in which each royal's name is in their own color.
import ../rules/tree { Person }
import ../words/cast { Cast }

data Piece { text: Text, person: Person? }

// Cuts the text before and after each name.
fn pieces(text: Str, cast: Cast) -> List<Piece> {
  var found = List<Piece>()
  for run in text.bytes.chunks_by(byte => byte is 'a'..='z' | 'A'..='Z') {
    word = run.utf8_lossy()
    person = cast.royals.find_where(royal => royal.name == word)
    if person is none and edit found.last() is some(last) and last.person is none {
      last.text.add(word)
    } else {
      found.push(Piece { text: word, person })
    }
  }

  found
}

pub view Prose(text: Str, cast: Cast) {
  for at, piece in pieces(text, cast) key at {
    if piece.person is some(person) {
      <b class="robe-{cast.royals[person].look.robe}">{piece.text}</b>
    } else {
      {piece.text}
    }
  }
}

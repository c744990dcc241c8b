// The English for how people are related.
import ../rules/place { Kinship }
import ../rules/sheet { Sheet }
import ../rules/tree { Person, seat_of }
import ./cast { Cast }

const ordinals: List<Text> = ["first", "second", "third", "fourth", "fifth"]

pub fn ordinal(number: Int) -> Text { ordinals.get(number - 1) else "{number}th" }

// Says what this person is to the other, such as "great-aunt".
pub fn kin_word(cast: Cast, person: Person, kinship: Kinship) -> Text {
  match (kinship.up, kinship.down) {
    (0, 0) => "self"
    (0, down) => lineal(down, cast.word(person, "mother", "father"))
    (up, 0) => lineal(up, cast.word(person, "daughter", "son"))
    (1, 1) => cast.word(person, "sister", "brother")
    (1, down) => greats(down - 2) + cast.word(person, "aunt", "uncle")
    (up, 1) => greats(up - 2) + cast.word(person, "niece", "nephew")
    (up, down) => "{ordinal(min(up, down) - 1)} cousin{removal((up - down).abs())}"
  }
}

// Says what the sheet makes this person to the other, if they're two people whom it has joined.
pub fn relation_on(sheet: Sheet, cast: Cast, person: Person, other: Person) -> Text? {
  if person == other { return none }
  branch = sheet.branch(sheet.head_of(person))
  (own, theirs) = (try seat_of(branch, person), try seat_of(branch, other))
  kin_word(cast, person, place.kinship(own.place, theirs.place))
}

fn lineal(generations: Int, word: Str) -> Text {
  if generations == 1 { word } else { "{greats(generations - 2)}grand{word}" }
}

fn greats(count: Int) -> Text {
  if count <= 2 { "great-".repeat(count) } else { "{count}× great-" }
}

table removal(generations: Int) -> Text {
  0    => ""
  1    => " once removed"
  2    => " twice removed"
  else => " {generations} times removed"
}

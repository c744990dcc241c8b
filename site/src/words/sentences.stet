// Puts gossip and verdicts into words.
import ../rules/chronicle { Chronicle, Dispute }
import ../rules/gossip { Remark }
import ../rules/marks/place_mark { Clash }
import ../rules/place { kinship }
import ../rules/sheet { Sheet }
import ../rules/tree { Person, Seat }
import ./cast { Cast }
import ./kin { kin_word, ordinal }

// Returns a clause with no full stop, such as "Maud was Ivo’s great-aunt".
pub fn remark_clause(cast: Cast, remark: Remark) -> Text {
  subject = remark.subject
  predicate: Text = match remark.fact {
    :kin_to(other, kin) => "was {cast.name(other)}’s {kin_word(cast, subject, kin)}"
    :elder_sibling_of(other) => "was {cast.name(other)}’s elder {sibling_word(cast, subject)}"
    :same_generation_as(other) => "was of the same generation as {cast.name(other)}"
    :descended_from(other) => "was descended from {cast.name(other)}"
    :not_descended_from(other) => "was not descended from {cast.name(other)}"
    :not_child_of(other) => "was not {cast.name(other)}’s {cast.word(subject, "daughter", "son")}"
    :born(0) => "was a firstborn child"
    :born(elders) => "was a {ordinal(elders + 1)} child"
    :youngest(0) => "was an only child"
    :youngest(1) => "was the younger of two children"
    :youngest(elders) => "was the youngest of {brood_size(elders + 1)} children"
    :childless => "never had children"
    :no_grandchildren => "never had a grandchild"
  }

  "{cast.name(subject)} {predicate}"
}

table brood_size(count: Int) -> Text {
  3    => "three"
  4    => "four"
  else => "{count}"
}

fn sibling_word(cast: Cast, person: Person) -> Text { cast.word(person, "sister", "brother") }

pub fn better_claim(cast: Cast, dispute: Dispute) -> Text {
  "{cast.name(dispute.claimant)} had the better claim"
}

// `family` is the player's tree, or the branch of it in which the dispute arose.
pub fn explain_dispute(cast: Cast, chronicle: Chronicle, family: [Seat], dispute: Dispute) -> Text {
  // Every tree begins with the founder, so a dispute always follows a death.
  late_monarch = chronicle.deaths[dispute.moment - 1]
  "When {cast.name(late_monarch)} died, the crown went to {cast.name(dispute.crowned)}. "
    + "But {cast.name(dispute.claimant)} was still alive, and in your tree "
    + "{cast.word(dispute.claimant, "she", "he")} "
    + "{why_ahead(cast, family, dispute.claimant, dispute.crowned)}."
}

pub fn clash_title(cast: Cast, person: Person, clash: Clash) -> Text {
  other = match clash {
    :rival_of(monarch) => monarch
    :against_tree(ahead, behind) => if ahead == person { behind } else { ahead }
  }

  "{cast.name(person)} clashes with {cast.name(other)}"
}

pub fn explain_clash(cast: Cast, sheet: Sheet, person: Person, clash: Clash) -> Text {
  match clash {
    :rival_of(monarch) => "Your line has {cast.name(person)} ahead of {cast.name(monarch)}. "
      + "But {cast.name(person)} was still alive when {cast.name(monarch)} was crowned, "
      + "so {cast.word(person, "she", "he")} stood behind {cast.word(monarch, "her", "him")}."
    :against_tree(ahead, behind) =>
      "Your line has {cast.name(behind)} ahead of {cast.name(ahead)}. "
        + "But in your tree {cast.name(ahead)} "
        + "{why_ahead(cast, sheet.branch(sheet.head_of(person)), ahead, behind)}."
  }
}

fn why_ahead(cast: Cast, family: [Seat], claimant: Person, other: Person) -> Text {
  name = cast.name(other)
  (ahead, behind) = (place_of(family, claimant), place_of(family, other))
  kin = kinship(ahead, behind)
  if kin.up == 0 { return "is {name}’s {kin_word(cast, claimant, kin)}" }

  // These are the two siblings at whom the branches part.
  fork = ahead.size - kin.up + 1
  (elder, younger) = (person_at(family, ahead[..fork]), person_at(family, behind[..fork]))
  elder_words = "elder {sibling_word(cast, elder)}"
  younger_words = "younger {sibling_word(cast, younger)} {cast.name(younger)}"
  match (kin.up, kin.down) {
    (1, 1) => "is {name}’s {elder_words}"
    (_, 1) => "descends from {name}’s {elder_words} {cast.name(elder)}"
    (1, _) =>
      "comes before {cast.word(claimant, "her", "his")} {younger_words}, from whom {name} descends"
    else => "descends from {cast.name(elder)}, and {name} from {cast.name(elder)}’s {younger_words}"
  }
}

fn place_of(family: [Seat], person: Person) -> List<Int> {
  tree.seat_of(family, person)?.place else panic("the branch has both of them")
}

fn person_at(family: [Seat], wanted: [Int]) -> Person {
  family.first_where(seat => seat.place == wanted)?.person else panic("a tree has every ancestor")
}

// Says what has just happened at this moment of the chronicle.
pub fn narrate(cast: Cast, chronicle: Chronicle, family: [Seat], moment: Int) -> Text {
  ruler = chronicle.rulers[moment]
  if moment == 0 {
    return "{cast.crowned_name(ruler)} founds the House of {cast.house}."
  }

  late = chronicle.deaths[moment - 1]
  if late != chronicle.rulers[moment - 1] { return "{cast.name(late)} dies without ever reigning." }

  relation = kin_word(cast, ruler, kinship(place_of(family, ruler), place_of(family, late)))
  "{cast.name(late)} dies, and the crown passes to {cast.word(late, "her", "his")} {relation}, {cast.name(ruler)}."
}

// Says what the picture of the tree shows, for someone who can't see it.
pub fn describe_family(cast: Cast, sheet: Sheet, roll: [Person]) -> Text {
  sentences = roll.filter_map(parent => {
    children = sheet.children(parent).map(child => cast.royals[child].name)
    if children.is_empty() { return none }
    "{cast.name(parent)} had {children.join(", then ")}."
  })

  if sentences.is_empty() { "Nobody has a parent yet." } else { sentences.join(" ") }
}

// Joins ["a", "b", "c"] as "a, b and c".
pub fn list_in_words(items: [Text]) -> Text {
  if items.size <= 1 { return items.join("") }
  "{items[..items.size - 1].join(", ")} and {items[items.size - 1]}"
}

pub fn capitalized(text: Str) -> Text { text[..1].upper_ascii() + text[1..] }

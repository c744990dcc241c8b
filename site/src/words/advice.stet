// Puts a hint into words. It points the way, and leaves the last step to the player.
import ../rules/hint { Hint }
import ../rules/sheet { Sheet }
import ./cast { Cast }
import ./sentences { list_in_words }

pub fn advice(cast: Cast, sheet: Sheet, hint: Hint) -> Text {
  match hint {
    :wrong_tick(child) => "You’ve given {cast.name(child)} the wrong parent."
    :wrong_cross(link) => "You’ve ruled out {cast.name(link.child)}’s true parent."
    :wrong_place(person) => "You’ve put {cast.name(person)} in the wrong place in the line."
    :red_mark(parent, _) =>
      "Your ticks are right, but {cast.name(parent)}’s children are out of order."
    :deduction(link, cited) => {
      var sources: List<Text> = ["the chronicle"]
      if sheet.parents.any(parent => parent is not none) { sources.push("your ticks") }
      voices = cited.map(at => "{cast.voice(at).title}")
      if not voices.is_empty() { sources.push("the word of {list_in_words(voices)}") }
      "You can work out {cast.name(link.child)}’s parent from just {list_in_words(sources)}."
    }
    :wrong_order(parent) =>
      "Every parent is right, but {cast.name(parent)}’s children are out of order."
    :ready => "There’s nothing left to mend."
  }
}

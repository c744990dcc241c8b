// The names and faces of a dynasty. They're drawn by lot, and say nothing about who is related.
import random { Rng }
import ../rules/level { Level }
import ../rules/tree { Person }

pub type Sex = woman | man

// Each number picks one of a portrait's styles or colors. No two royals wear the same robe.
pub data Look { robe: Int, skin: Int, hair: Int, style: Int }

pub const robe_count = 11
const skin_count = 5
const hair_count = 6
const style_count = 4

pub data Royal { name: Text, sex: Sex, look: Look }

// `voices` gives each piece of gossip its speaker, in order.
pub data Cast { house: Text, royals: List<Royal>, voices: List<Voice> }

pub table Voice | title: Str       | opening: Str {
  cook          | "the cook"       | "As sure as eggs,"
  laundress     | "the laundress"  | "It came out in the wash:"
  jester        | "the jester"     | "This is no joke:"
  falconer      | "the falconer"   | "A little bird told me:"
  bishop        | "the bishop"     | "Heaven forgive me, but"
  groom         | "the groom"      | "From the horse’s mouth:"
  astrologer    | "the astrologer" | "The stars don’t lie:"
  gardener      | "the gardener"   | "I did some digging, and"
  jailer        | "the jailer"     | "Don’t let this get out:"
  cellarer      | "the cellarer"   | "I may be drunk, but"
  minstrel      | "the minstrel"   | "It doesn’t rhyme, but"
  weaver        | "the weaver"     | "This is no yarn:"
}

// There's a woman's name and a man's for each initial, so that no two royals share one.
const names: List<(Text, Text)> = [
  ("Aldith", "Alaric"), ("Berthe", "Baldwin"), ("Cecily", "Conrad"), ("Dagmar", "Drogo"),
  ("Edith", "Edmund"), ("Freya", "Fulk"), ("Gisela", "Godric"), ("Hilda", "Hugh"),
  ("Isolde", "Ivo"), ("Joan", "Jasper"), ("Linnet", "Leofric"), ("Maud", "Milo"),
  ("Nesta", "Norbert"), ("Odile", "Osric"), ("Petra", "Perkin"), ("Rowena", "Roland"),
  ("Sybil", "Sigurd"), ("Thora", "Tancred"), ("Ursula", "Ulric"), ("Viola", "Vidar"),
  ("Wilma", "Wystan"), ("Yvaine", "Yorick"),
]

const house_starts: List<Text> = [
  "Ash", "Black", "Briar", "Elder", "Fair", "Frost", "Gold", "Hart", "Haw", "Lark", "Oaken",
  "Raven", "Rose", "Stone", "Swan", "Thorn", "Winter",
]

const house_ends: List<Text> = [
  "bourne", "court", "crest", "fell", "ford", "gate", "holt", "march", "mere", "mont", "vale",
  "wick",
]

pub fn Cast.new(level: Level, number: Int) -> Cast {
  // The puzzles have the first streams, and sharing one could tie a name to a place in the tree.
  var rng = random.stream(number, Level.all.size + Int(level))
  chosen = rng.sample(names, level.size)
  robes = rng.sample(List.filled_by(robe_count, robe => robe), level.size)
  var royals = List<Royal>()
  for person, (hers, his) in chosen {
    look = random_look(edit rng, robes[person])
    is_woman = rng.chance(0.5)
    royals.push(
      if is_woman {
        Royal { name: hers, sex: :woman, look }
      } else {
        Royal { name: his, sex: :man, look }
      }
    )
  }

  house = house_starts[rng.below(house_starts.size)] + house_ends[rng.below(house_ends.size)]
  Cast { house, royals, voices: rng.sample(Voice.all, Voice.all.size) }
}

fn random_look(edit rng: Rng, robe: Int) -> Look {
  Look {
    robe,
    skin: rng.below(skin_count),
    hair: rng.below(hair_count),
    style: rng.below(style_count),
  }
}

pub fn Cast.name(self, person: Person) -> Str { @royals[person].name }

pub fn Cast.voice(self, remark_number: Int) -> Voice { @voices[remark_number] }

// Chooses the word that suits this person.
pub fn Cast.word(self, person: Person, hers: Str, his: Str) -> Text {
  if @royals[person].sex is :woman { hers } else { his }
}

pub fn Cast.crowned_name(self, person: Person) -> Text {
  "{@word(person, "Queen", "King")} {@name(person)}"
}

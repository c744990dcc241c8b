import ../rules/gossip { Fact }
import ../rules/place { Kinship }
import ../rules/samples { ada, bert, cora, dan, edda, fay, gil, hal, family, history }
import ./cast { Look, Royal, Sex, Voice }

fn sample_cast() -> Cast {
  rows: List<(Text, Sex)> = [
    ("Ada", :woman), ("Bert", :man), ("Cora", :woman), ("Dan", :man),
    ("Edda", :woman), ("Fay", :woman), ("Gil", :man), ("Hal", :man),
  ]

  look = Look { robe: 0, skin: 0, hair: 0, style: 0 }
  royals = rows.map(((name, sex)) => Royal { name, sex, look })
  Cast { house: "Sample", royals, voices: Voice.all.list() }
}

fn said_of_fay(fact: Fact) -> Text { remark_clause(sample_cast(), Remark { subject: fay, fact }) }

fn word_for(person: Person, up: Int, down: Int) -> Text {
  kin_word(sample_cast(), person, Kinship { up, down })
}

test "each relation has its everyday name" {
  expect word_for(ada, 0, 1) == "mother" and word_for(bert, 0, 2) == "grandfather"
  expect word_for(ada, 0, 3) == "great-grandmother"
    and word_for(ada, 0, 5) == "3× great-grandmother"
  expect word_for(bert, 1, 0) == "son" and word_for(cora, 4, 0) == "great-great-granddaughter"
  expect word_for(hal, 1, 1) == "brother" and word_for(hal, 1, 2) == "uncle"
  expect word_for(fay, 1, 3) == "great-aunt"
  expect word_for(cora, 2, 1) == "niece" and word_for(dan, 3, 1) == "great-nephew"
  expect word_for(gil, 2, 2) == "first cousin" and word_for(gil, 3, 3) == "second cousin"
  expect word_for(gil, 2, 3) == "first cousin once removed"
  expect word_for(gil, 5, 3) == "second cousin twice removed"
}

test "each kind of remark says what it means" {
  expect said_of_fay(:kin_to(dan, Kinship { up: 1, down: 3 })) == "Fay was Dan’s great-aunt"
  expect said_of_fay(:elder_sibling_of(hal)) == "Fay was Hal’s elder sister"
  expect said_of_fay(:same_generation_as(hal)) == "Fay was of the same generation as Hal"
  expect said_of_fay(:descended_from(ada)) == "Fay was descended from Ada"
  expect said_of_fay(:not_descended_from(bert)) == "Fay was not descended from Bert"
  expect said_of_fay(:not_child_of(bert)) == "Fay was not Bert’s daughter"
  expect said_of_fay(:born(0)) == "Fay was a firstborn child"
  expect said_of_fay(:born(1)) == "Fay was a second child"
  expect said_of_fay(:youngest(0)) == "Fay was an only child"
  expect said_of_fay(:youngest(1)) == "Fay was the younger of two children"
  expect said_of_fay(:youngest(2)) == "Fay was the youngest of three children"
  expect said_of_fay(:childless) == "Fay never had children"
  expect said_of_fay(:no_grandchildren) == "Fay never had a grandchild"
}

fn why(claimant: Person, crowned: Person) -> Text {
  why_ahead(sample_cast(), family(), claimant, crowned)
}

test "a better claim is traced to where the two branches part" {
  expect why(bert, dan) == "is Dan’s grandfather"
  expect why(bert, fay) == "is Fay’s elder brother"
  expect why(dan, edda) == "descends from Edda’s elder sister Cora"
  expect why(bert, gil) == "comes before his younger sister Fay, from whom Gil descends"
  expect why(dan, gil) == "descends from Bert, and Gil from Bert’s younger sister Fay"
}

test "a wrong succession names who died, who was crowned and who was passed over" {
  guess =
    samples.tree_from([(fay, 1), (gil, 2), (bert, 1), (cora, 2), (dan, 3), (edda, 2), (hal, 1)])
  dispute = history().first_dispute(guess) else panic("Fay is ahead of Cora")
  expect explain_dispute(sample_cast(), history(), guess, dispute)
    == "When Ada died, the crown went to Cora. But Fay was still alive, and in your tree she "
      + "comes before her younger brother Bert, from whom Cora descends."
}

test "a list is joined with commas and an and" {
  expect list_in_words(["a"]) == "a" and list_in_words(["a", "b", "c"]) == "a, b and c"
}

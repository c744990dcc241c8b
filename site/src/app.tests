import test_tabs { css, open_tab }
import ./court { swanfell }
import ./rules/level { Level }
import ./rules/model
import ./rules/puzzle { Puzzle }
import ./words/cast { Cast }
import ./words/sentences { remark_clause }

with test_tabs

test "the chronicle lists the monarchs and the deaths in order" {
  tab = open_tab(swanfell)
  expect tab.texts(css(".monarchs li"))
    == ["1. King Wystan", "2. Queen Joan", "3. King Leofric", "4. King Ivo", "5. King Fulk"]
  expect tab.texts(css(".deaths li")) == [
    "Wystan", "Joan", "Cecily uncrowned", "Hilda uncrowned", "Leofric", "Ivo", "Still living: Fulk",
  ]
}

test "at every level, the page shows all of the evidence and leaves nobody out" {
  set_time_limit(120s)
  for level in Level.all {
    (puzzle, cast) = (Puzzle(level, 2), Cast(level, 2))
    deaths = puzzle.evidence.chronicle.deaths
    monarchs = model.from_tree(puzzle.answer).monarchs(deaths)
    everyone = List.filled_by(level.size, person => person)
    living = everyone.filter(person => not deaths.has(person))

    tab = open_tab("/?level={level.name}&dynasty=2")
    expect tab.texts(css(".monarchs b")) == names(cast, monarchs)
    expect tab.texts(css(".deaths b")) == names(cast, deaths) + [names(cast, living).join(", ")]
    expect tab.texts(css(".deaths li:not(.living):has(small) b"))
      == names(cast, deaths.filter(person => not monarchs.has(person)))
    expect tab.texts(css(".gossip p"))
      == puzzle.evidence.gossip.map(remark => "{remark_clause(cast, remark)}.")
    expect tab.texts(css(".grid thead th")).sorted() == names(cast, everyone).sorted()
    expect tab.texts(css(".grid tbody th")).sorted() == names(cast, everyone[1..]).sorted()
  }
}

fn names(cast: Cast, people: [Int]) -> List<Text> { people.map(person => "{cast.name(person)}") }

test "the gossip is listed, with its names picked out" {
  tab = open_tab(swanfell)
  expect tab.texts(css(".gossip p")) == [
    "Hilda was Ivo’s elder sister.",
    "Cecily was Joan’s great-niece.",
    "Joan was Fulk’s elder sister.",
    "Hilda never had children.",
  ]
  expect tab.texts(css(".gossip cite"))
    == ["the astrologer", "the minstrel", "the groom", "the cellarer"]
  expect tab.texts(css(".gossip p b"))
    == ["Hilda", "Ivo", "Cecily", "Joan", "Joan", "Fulk", "Hilda"]
}

test "a newcomer whose address names no puzzle gets the first one" {
  for query in [
    "", "?level=emperor&dynasty=1", "?level=squire&dynasty=0", "?level=squire&dynasty=x",
  ] {
    expect open_tab("/{query}").is_visible("The House of Goldwick")
  }
}

test "the page counts the trees that the gossip rules out" {
  // Seven people make 132 shapes. Cecily has 3 gaps behind Leofric, and Hilda then has 4.
  expect open_tab(swanfell).texts(css(".odds"))
    == ["The chronicle alone allows 1,584 trees. With this gossip, just one remains."]
}

test "each death is under the reign that it happened in" {
  tab = open_tab(swanfell)
  tab.resize(1280, 800)
  for death, reign in [1, 2, 3, 3, 3, 4, 5] {
    above = tab.bounding_box(css(".monarchs li:nth-child({reign})"))
    below = tab.bounding_box(css(".deaths li:nth-child({death + 1})"))
    expect above.x < below.x + below.width / 2.0 < above.x + above.width
  }
}

test "a royal has the same color in the chronicle, the gossip, the grid and the tree" {
  tab = open_tab(swanfell)
  robe = Cast(:squire, 1).royals.first_where(royal => royal.name == "Hilda")?.look.robe
    else panic("Hilda is a Swanfell")
  expect tab.texts(css(".gossip b.robe-{robe}")) == ["Hilda", "Hilda"]
  expect tab.texts(css(".deaths li:has(.robe-{robe}) b")) == ["Hilda"]
  expect tab.texts(css(".figure:has(.robe-{robe}) .name")) == ["Hilda"]
  expect tab.texts(css(".grid th:has(.robe-{robe})")) == ["Hilda", "Hilda"]
  expect tab.count(css(".square.robe-{robe}[aria-label$='child of Hilda']")) == 5
}

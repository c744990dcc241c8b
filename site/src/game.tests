// Whole puzzles, played through the page.
import test_tabs { css, open_tab }
import ./court { herald_says, make_older, tick, tick_children }
import ./rules/level { Level }
import ./rules/model

with test_tabs

test "the first puzzle is solved as README.md says" {
  tab = open_tab("/?level=page&dynasty=1")
  expect tab.is_visible("The House of Goldwick")
  expect tab.texts(css(".monarchs b")) == ["Jasper", "Aldith", "Yorick", "Edith"]
  expect tab.texts(css(".deaths li:not(.living) b")) == ["Leofric", "Jasper", "Aldith", "Yorick"]
  expect tab.texts(css(".gossip p"))
    == ["Leofric was Edith’s nephew.", "Yorick was Leofric’s uncle."]
  tick_children(tab, "Jasper", ["Aldith", "Yorick", "Edith"])
  tick_children(tab, "Aldith", ["Leofric"])
  tab.click("Proclaim this tree")
  tab.click("Skip")
  expect herald_says(tab) == ["Long live Queen Edith!", "Solved at the first try, with no hints."]
}

test "at every level, a tree is refused until its siblings are in order, and is drawn whole" {
  set_time_limit(120s)
  level = each(Level.page, Level.squire, Level.herald, Level.chancellor)
  (puzzle, cast) = (Puzzle(level, 2), Cast(level, 2))
  answer = model.from_tree(puzzle.answer)
  tab = open_tab("/?level={level.name}&dynasty=2")

  // Each family's eldest is ticked last, and so starts out as its youngest.
  for parent, brood in answer.children {
    if brood.is_empty() { continue }
    for child in brood[1..] + [brood[0]] { tick(tab, [(cast.name(child), cast.name(parent))]) }
  }

  expect tab.count(css(".descent")) == level.size - 1
  tab.click("Proclaim this tree")
  expect tab.count(css(".herald.refused")) == 1

  for brood in answer.children {
    for _ in 1..brood.size { make_older(tab, cast.name(brood[0])) }
  }

  expect tab.count(css(".gossip .agrees")) == puzzle.evidence.gossip.size
  tab.click("Proclaim this tree")
  tab.click("Skip")
  monarch = answer.monarchs(puzzle.evidence.chronicle.deaths).last() else panic("somebody reigns")
  expect herald_says(tab)
    == ["Long live {cast.crowned_name(monarch)}!", "Solved in 2 tries, with no hints."]
}

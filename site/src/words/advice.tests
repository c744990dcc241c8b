import test_tabs { BrowserTab, becomes_true, css, open_tab, wait }
import ../court { herald_says, marked, square, swanfell, tick, tick_answer }

with test_tabs

fn ask(tab: BrowserTab) -> List<Text> {
  tab.click("Hint")
  expect becomes_true(30s, () => not tab.is_visible("The archivist is searching the rolls…"))
  herald_says(tab)
}

test "the first hint points to a row, and the grid is only changed on request" {
  tab = open_tab(swanfell)
  expect ask(tab) == ["You can work out Joan’s parent from just the chronicle."]
  expect tab.texts(css("tr.hinted th")) == ["Joan"] and marked(tab, "chosen") == []
  tab.click("Do it for me")
  expect marked(tab, "chosen") == ["Joan, child of Wystan"] and tab.count(css(".hinted")) == 0
}

test "a hint picks out the gossip that it needs" {
  tab = open_tab(swanfell)
  tick(tab, [("Joan", "Wystan")])
  expect ask(tab) == [
    "You can work out Fulk’s parent from just the chronicle, your ticks and the word of the groom.",
  ]
  expect tab.texts(css("li.hinted p")) == ["Joan was Fulk’s elder sister."]
}

test "mistakes are pointed out first, and a hint goes when the grid changes" {
  tab = open_tab(swanfell)
  tick(tab, [("Ivo", "Joan")])
  tab.right_click(square("Fulk", "Wystan"))
  expect ask(tab) == ["You’ve given Ivo the wrong parent."]
  tick(tab, [("Ivo", "Leofric")])
  expect herald_says(tab) == ["5 royals still need a parent."]
  expect ask(tab) == ["You’ve ruled out Fulk’s true parent."]
}

test "a child whom a hint places goes among their siblings in the right order" {
  tab = open_tab(swanfell)
  tick(tab, [("Fulk", "Wystan")])
  expect ask(tab) == ["You can work out Joan’s parent from just the chronicle and your ticks."]
  tab.click("Do it for me")
  expect tab.texts(css(".sibling")) == ["Joan", "Fulk"]
  expect tab.count(css(".gossip .disagrees")) == 0
}

test "a hint mends the order of siblings, and hints are counted" {
  tab = open_tab(swanfell)
  tick_answer(tab)
  tick(tab, [("Hilda", "Leofric"), ("Hilda", "Leofric")])
  tab.click("Proclaim this tree")
  expect ask(tab) == ["Every parent is right, but Leofric’s children are out of order."]
  tab.click("Do it for me")
  expect ask(tab) == ["There’s nothing left to mend."]
  tab.click("Proclaim this tree")
  tab.click("Skip")
  expect herald_says(tab) == ["Long live King Fulk!", "Solved in 2 tries, with 2 hints."]
}

test "a hint goes when another tab changes the grid" {
  (tab, other) = (open_tab(swanfell), open_tab(swanfell))
  expect ask(tab) == ["You can work out Joan’s parent from just the chronicle."]
  tick(other, [("Joan", "Wystan")])
  expect herald_says(tab) == ["5 royals still need a parent."]
}

test "a hint that's still being looked for is dropped when the grid changes" {
  tab = open_tab(swanfell)
  tab.click("Hint")
  expect herald_says(tab) == ["The archivist is searching the rolls…"]
  tick(tab, [("Joan", "Wystan")])
  wait(5s)
  expect herald_says(tab) == ["5 royals still need a parent."]
}

// A hint takes a while to find, and the player needn't wait for it. In a test, every search takes
// 10 ms of the page's time, however long it would really take.
import json
import test_tabs { BrowserTab, css, open_tab, wait }
import ./attempt { Attempt }
import ./court { ask, herald_says, marked, searching, tick, tick_children }

with test_tabs

const chancellor_97 = "/?level=chancellor&dynasty=97"

fn start_searching(tab: BrowserTab) {
  tab.click("Hint")
  expect herald_says(tab) == [searching]
}

// Solves Chancellor 97, and returns the score.
fn score_in_97(tab: BrowserTab) -> Text? {
  tick_children(tab, "Sigurd", ["Edith", "Hilda"])
  tick_children(tab, "Edith", ["Perkin", "Conrad", "Vidar"])
  tick_children(tab, "Conrad", ["Yvaine"])
  tick_children(tab, "Hilda", ["Rowena", "Ulric", "Leofric"])
  tick_children(tab, "Ulric", ["Thora"])
  tab.click("Proclaim this tree")
  tab.click("Skip")
  herald_says(tab).last()
}

test "a hint that's left for another dynasty or level isn't counted" {
  set_time_limit(120s)
  tab = open_tab(chancellor_97)
  start_searching(tab)
  tab.click(each("Following dynasty", css("[role=tab]", showing: "Squire")))
  wait(30s)
  tab.back()
  expect herald_says(tab) == ["10 royals still need a parent."]
  expect score_in_97(tab) == "Solved at the first try, with no hints."
}

test "a hint that was left doesn't cancel the next one" {
  set_time_limit(120s)
  tab = open_tab(chancellor_97)
  start_searching(tab)
  wait(3ms)
  tab.click("Following dynasty")
  tab.click("Previous dynasty")
  said = ask(tab)
  expect said == [
    "You can work out Leofric’s parent from just the chronicle and the word of the jester and the gardener.",
  ]
  wait(30s)
  expect herald_says(tab) == said
  expect score_in_97(tab) == "Solved at the first try, with 1 hint."
}

test "a hint that was left doesn't turn Undo off" {
  set_time_limit(120s)
  tab = open_tab("/?level=chancellor&dynasty=5622")
  tick(tab, [("Milo", "Dagmar")])
  tab.click("Undo")
  start_searching(tab)
  tab.click("Following dynasty")
  tab.click("Previous dynasty")
  tick_children(tab, "Dagmar", ["Milo", "Nesta"])
  tab.click("Start over")
  wait(30s)
  expect not tab.is_disabled("Undo")
  tab.click("Undo")
  expect marked(tab, "chosen").sorted() == ["Milo, child of Dagmar", "Nesta, child of Dagmar"]
  expect hints_counted(tab, "chancellor-5622") == 0
}

fn hints_counted(tab: BrowserTab, key: Str) -> Int {
  json.decode<Attempt>(tab.stored(:local, key) else return 0).hints
}

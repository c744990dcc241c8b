// Hints, as the player meets them on the page.
import json
import random
import test_tabs { BrowserTab, css, open_tab, wait }
import ./attempt { Attempt }
import ./court {
  ashholt, ask, first_hint, herald_says, line_of, marked, objection_to, put_behind, red_places,
  red_remarks, reigns_marked, searching, siblings, solve, square, swanfell, tick, tick_answer,
  tick_children, wait_for_hint, who_waits,
}
import ./rules/level { Level }
import ./rules/sheet { Sheet }
import ./words/cast { Cast }

with test_tabs

fn highlighted(tab: BrowserTab) -> List<Text> { tab.texts(css("li.hinted p")) }

test "the first hint points to a row, and the grid is only changed on request" {
  tab = open_tab(swanfell)
  expect ask(tab) == [first_hint]
  expect tab.texts(css("tr.hinted th")) == ["Joan"] and marked(tab, "chosen") == []
  tab.click("Do it for me")
  expect marked(tab, "chosen") == ["Joan, child of Wystan"] and tab.count(css(".hinted")) == 0
}

test "a hint picks out the gossip that it needs" {
  tab = open_tab(swanfell)
  tick(tab, [("Joan", "Wystan")])
  expect ask(tab) == [
    "You can work out Fulk’s parent from just the chronicle, your ticks and the word of the groom.",
  ]
  expect tab.texts(css("li.hinted p")) == ["Joan was Fulk’s elder sister."]
}

test "mistakes are pointed out first, and a hint goes when the grid changes" {
  tab = open_tab(swanfell)
  tick(tab, [("Ivo", "Joan")])
  tab.right_click(square("Fulk", "Wystan"))
  expect ask(tab) == ["You’ve given Ivo the wrong parent."]
  tick(tab, [("Ivo", "Leofric")])
  expect herald_says(tab) == ["5 royals still need a parent."]
  expect ask(tab) == ["You’ve ruled out Fulk’s true parent."]
}

test "a child whom a hint places goes among their siblings in the right order" {
  tab = open_tab(swanfell)
  tick(tab, [("Fulk", "Wystan")])
  expect ask(tab) == ["You can work out Joan’s parent from just the chronicle and your ticks."]
  tab.click("Do it for me")
  expect siblings(tab) == ["Joan", "Fulk"]
  expect tab.count(css(".gossip .disagrees")) == 0
}

test "a hint mends the order of siblings, and hints are counted" {
  tab = open_tab(swanfell)
  tick_answer(tab)
  tick(tab, [("Hilda", "Leofric"), ("Hilda", "Leofric")])
  tab.click("Proclaim this tree")
  expect ask(tab) == ["Every parent is right, but Leofric’s children are out of order."]
  expect red_remarks(tab).size == 1 and highlighted(tab) == []
  tab.click("Do it for me")
  expect ask(tab) == ["There’s nothing left to mend."]
  tab.click("Proclaim this tree")
  tab.click("Skip")
  expect herald_says(tab) == ["Long live King Fulk!", "Solved in 2 tries, with 2 hints."]
}

test "a hint explains a red mark, and mending it is one step for Undo" {
  tab = open_tab(swanfell)
  tick_children(tab, "Leofric", ["Ivo", "Hilda"])
  expect ask(tab) == ["Your ticks are right, but Leofric’s children are out of order."]
  expect highlighted(tab) == ["Hilda was Ivo’s elder sister."] and tab.count(css("tr.hinted")) == 0
  tab.click("Do it for me")
  expect siblings(tab) == ["Hilda", "Ivo"] and red_remarks(tab) == []
  expect herald_says(tab) == ["4 royals still need a parent."]
  expect ask(tab) == ["You can work out Joan’s parent from just the chronicle and your ticks."]
  tab.click("Undo")
  expect siblings(tab) == ["Ivo", "Hilda"]
}

test "a hint about a red mark counts as one hint" {
  tab = open_tab(swanfell)
  tick_children(tab, "Leofric", ["Ivo", "Hilda"])
  _ = ask(tab)
  tab.click("Do it for me")
  tick_children(tab, "Wystan", ["Joan", "Leofric", "Fulk"])
  tick_children(tab, "Ivo", ["Cecily"])
  tab.click("Proclaim this tree")
  tab.click("Skip")
  expect herald_says(tab).last() == "Solved at the first try, with 1 hint."
}

test "red marks are explained from the top, a family at a time" {
  tab = open_tab(swanfell)
  tick_children(tab, "Wystan", ["Fulk", "Joan"])
  tick_children(tab, "Leofric", ["Ivo", "Hilda"])
  expect red_remarks(tab).size == 2
  expect ask(tab) == ["Your ticks are right, but Leofric’s children are out of order."]
  tab.click("Do it for me")
  expect siblings(tab) == ["Fulk", "Joan", "Hilda", "Ivo"]
  expect ask(tab) == ["Your ticks are right, but Wystan’s children are out of order."]
  expect highlighted(tab) == ["Joan was Fulk’s elder sister."]
}

test "a wrong tick comes before a red mark" {
  tab = open_tab(swanfell)
  tick_children(tab, "Leofric", ["Ivo", "Hilda", "Fulk"])
  expect ask(tab) == ["You’ve given Fulk the wrong parent."] and highlighted(tab) == []
}

test "a wrong cross comes before a red mark" {
  tab = open_tab(swanfell)
  tick_children(tab, "Leofric", ["Ivo", "Hilda"])
  tab.right_click(square("Fulk", "Wystan"))
  expect ask(tab) == ["You’ve ruled out Fulk’s true parent."] and highlighted(tab) == []
}

test "a wrong order that no red mark shows isn't mentioned" {
  tab = open_tab(ashholt)
  tick_children(tab, "Tancred", ["Edmund", "Petra"])
  expect red_remarks(tab) == []
  expect ask(tab) == ["You can work out Tancred’s parent from just the chronicle and your ticks."]
}

test "a red birth rank is mended, and nobody gets a parent by it" {
  tab = open_tab(ashholt)
  tick_children(tab, "Tancred", ["Petra", "Norbert", "Edmund"])
  ticks = marked(tab, "chosen")
  expect ask(tab) == ["Your ticks are right, but Tancred’s children are out of order."]
  expect highlighted(tab) == ["Edmund was a second child."]
  tab.click("Do it for me")
  expect siblings(tab) == ["Petra", "Edmund", "Norbert"] and marked(tab, "chosen") == ticks
}

test "only the topmost red mark is highlighted, and the hint names its subject's parent" {
  tab = open_tab("/?level=herald&dynasty=1")
  tick_children(tab, "Joan", ["Roland", "Ursula"])
  tick_children(tab, "Wilma", ["Joan", "Odile"])
  expect red_remarks(tab).has("Ursula was a firstborn child.")
  expect ask(tab) == ["Your ticks are right, but Wilma’s children are out of order."]
  expect highlighted(tab) == ["Joan was the younger of two children."]
}

test "a red reign is explained after the red remarks" {
  tab = open_tab(swanfell)
  tick_children(tab, "Wystan", ["Leofric", "Joan"])
  tick_children(tab, "Leofric", ["Ivo", "Hilda"])
  expect reigns_marked(tab, "disagrees") == ["Joan"]
  expect objection_to(tab, "Joan", ".monarchs")[0] == "Leofric had the better claim"
  expect ask(tab) == ["Your ticks are right, but Leofric’s children are out of order."]
  expect highlighted(tab) == ["Hilda was Ivo’s elder sister."] and tab.count(css(".hinted")) == 1
  tab.click("Do it for me")
  expect ask(tab) == ["Your ticks are right, but Wystan’s children are out of order."]
  expect tab.texts(css(".monarchs .hinted b")) == ["Joan"] and tab.count(css(".hinted")) == 1
  tab.click("Do it for me")
  expect tab.count(css(".disagrees")) == 0
  tick(tab, [("Fulk", "Wystan")])
  expect reigns_marked(tab, "agrees") == ["Ivo"]
  expect reigns_marked(tab, "untested") == ["Joan", "Leofric"]
}

test "if two families make a reign red, the one nearer the founder comes first" {
  tab = open_tab(ashholt)
  tick_children(tab, "Ulric", ["Alaric", "Tancred"])
  tick_children(tab, "Tancred", ["Norbert", "Edmund"])
  for parent in ["Ulric", "Tancred"] {
    expect ask(tab) == ["Your ticks are right, but {parent}’s children are out of order."]
    expect tab.texts(css(".monarchs .hinted b")) == ["Edmund"]
    tab.click("Do it for me")
  }

  expect tab.count(css(".disagrees")) == 0
}

test "a wrong tick comes before the reign that it turns red" {
  tab = open_tab(swanfell)
  tick(tab, [("Ivo", "Fulk")])
  expect ask(tab) == ["You’ve given Ivo the wrong parent."]
  expect tab.count(css(".monarchs .hinted")) == 0
}

test "a wrong place is taken out, which leaves the ticks and is one step for Undo" {
  tab = open_tab(swanfell)
  put_behind(tab, "Hilda", "Ivo")
  expect red_places(tab) == []
  tick_children(tab, "Leofric", ["Hilda", "Ivo"])
  expect red_places(tab) == ["Hilda"]
  expect ask(tab) == ["You’ve put Hilda in the wrong place in the line."]
  expect tab.texts(css(".hinted")) == ["Hilda"]
  tab.click("Do it for me")
  expect who_waits(tab) == ["Cecily", "Hilda"] and siblings(tab) == ["Hilda", "Ivo"]
  tab.click("Undo")
  tab.reload()
  expect line_of(tab) == ["Wystan", "Joan", "Leofric", "Ivo", "Hilda", "Fulk"]
}

test "a wrong place comes after a wrong cross, and before a red remark" {
  tab = open_tab(swanfell)
  tick_children(tab, "Leofric", ["Ivo", "Hilda"])
  tab.right_click(square("Fulk", "Wystan"))
  put_behind(tab, "Cecily", "Fulk")
  for words in [
    "You’ve ruled out Fulk’s true parent.",
    "You’ve put Cecily in the wrong place in the line.",
    "Your ticks are right, but Leofric’s children are out of order.",
  ] {
    expect ask(tab) == [words]
    tab.click("Do it for me")
  }
}

test "whoever is on the wrong side of a monarch is named first, though nothing is red" {
  tab = open_tab(ashholt)
  on_a_blank_sheet = ask(tab)
  put_behind(tab, "Petra", "Ulric")
  put_behind(tab, "Tancred", "Petra")
  expect line_of(tab) == ["Ulric", "Petra", "Tancred", "Edmund", "Jasper", "Norbert", "Alaric"]
  expect tab.count(css(".disagrees")) == 0 and tab.count(css(".shaded")) == 15
  expect ask(tab) == ["You’ve put Petra in the wrong place in the line."]
  put_behind(tab, "Tancred", "Edmund")
  expect tab.count(css(".disagrees")) == 0
  expect ask(tab) == ["You’ve put Tancred in the wrong place in the line."]
  tab.click("Do it for me")
  expect ask(tab) == on_a_blank_sheet
  expect on_a_blank_sheet[0].starts_with("You can work out Alaric’s parent")
}

test "a true place that's red is mended in the tree, and the line is left alone" {
  tab = open_tab(ashholt)
  tick_children(tab, "Tancred", ["Edmund", "Petra"])
  put_behind(tab, "Petra", "Ulric")
  line = line_of(tab)
  expect ask(tab) == ["Your ticks are right, but Tancred’s children are out of order."]
  expect tab.texts(css(".lineup .hinted")) == ["Petra"] and tab.count(css(".hinted")) == 1
  tab.click("Do it for me")
  expect siblings(tab) == ["Petra", "Edmund"] and line_of(tab) == line
  expect tab.count(css(".disagrees")) == 0
}

test "hints solve a Herald puzzle with no red mark, and each names all of the gossip that it needs" {
  set_time_limit(120s)

  // This dynasty's hints cite as many as five of its eight remarks, and reach the last of them.
  (puzzle, cast) = (Puzzle(:herald, 8), Cast(:herald, 8))
  tab = open_tab("/?level=herald&dynasty=8")
  var sheet = Sheet(Level.herald.size)
  for _ in 1..Level.herald.size {
    hint = next_hint(puzzle, sheet)
    :deduction(link, cited) = hint else panic("nothing is wrong")
    said = ask(tab).join(" ")
    speakers = cited.map(at => "{cast.voice(at).title}")
    expect tab.texts(css(".gossip cite")).filter(speaker => said.contains(speaker)) == speakers
    expect tab.texts(css("li.hinted cite")) == speakers
    expect tab.texts(css("tr.hinted th")) == ["{cast.name(link.child)}"]

    tab.click("Do it for me")
    hint.apply(puzzle, edit sheet)
    expect tab.count(css(".gossip .disagrees")) == 0
  }

  tab.click("Proclaim this tree")
  tab.click("Skip")
  expect herald_says(tab).last() == "Solved at the first try, with 8 hints."
}

test "H asks for a hint, which is counted once, and never after the puzzle is solved" {
  tab = open_tab(swanfell)
  for _ in 0..2 {
    tab.press_in(square("Joan", "Wystan"), "h")
    expect wait_for_hint(tab) == [first_hint]
  }

  solve(tab)
  tab.press_in(square("Joan", "Wystan"), "h")
  wait(1s)
  expect herald_says(tab) == ["Long live King Fulk!", "Solved at the first try, with 1 hint."]
}

test "H asks for a hint straight after the help that says so has been closed" {
  tab = open_tab(swanfell)
  tab.click("How to play")
  tab.click("To the archives")
  tab.press("h")
  expect wait_for_hint(tab) == [first_hint]
}

test "a hint goes when another tab changes the grid" {
  (tab, other) = (open_tab(swanfell), open_tab(swanfell))
  expect ask(tab) == [first_hint]
  tick(other, [("Joan", "Wystan")])
  expect herald_says(tab) == ["5 royals still need a parent."]
}

test "a hint that's still being looked for is dropped when the grid changes" {
  tab = open_tab(swanfell)
  tab.click("Hint")
  expect herald_says(tab) == [searching]
  tick(tab, [("Joan", "Wystan")])
  wait(5s)
  expect herald_says(tab) == ["5 royals still need a parent."]
}

// A hint takes a while to find, and the player needn't wait for it. In a test, every search takes
// 10 ms of the page's time, however long it would really take.
fn start_searching(tab: BrowserTab) {
  tab.click("Hint")
  expect herald_says(tab) == [searching]
}

const chancellor_97 = "/?level=chancellor&dynasty=97"

// Solves Chancellor 97, and returns the score.
fn score_in_97(tab: BrowserTab) -> Text? {
  tick_children(tab, "Sigurd", ["Edith", "Hilda"])
  tick_children(tab, "Edith", ["Perkin", "Conrad", "Vidar"])
  tick_children(tab, "Conrad", ["Yvaine"])
  tick_children(tab, "Hilda", ["Rowena", "Ulric", "Leofric"])
  tick_children(tab, "Ulric", ["Thora"])
  tab.click("Proclaim this tree")
  tab.click("Skip")
  herald_says(tab).last()
}

test "a hint that's left for another dynasty or level isn't counted" {
  set_time_limit(300s)
  tab = open_tab(chancellor_97)
  start_searching(tab)
  tab.click(each("Following dynasty", css("[role=tab]", showing: "Squire")))
  wait(30s)
  tab.back()
  expect herald_says(tab) == ["10 royals still need a parent."]
  expect score_in_97(tab) == "Solved at the first try, with no hints."
}

test "a hint that was left doesn't cancel the next one" {
  set_time_limit(300s)
  tab = open_tab(chancellor_97)
  start_searching(tab)
  wait(3ms)
  tab.click("Following dynasty")
  tab.click("Previous dynasty")
  said = ask(tab)
  expect said == [
    "You can work out Leofric’s parent from just the chronicle and the word of the jester and the gardener.",
  ]
  wait(30s)
  expect herald_says(tab) == said
  expect score_in_97(tab) == "Solved at the first try, with 1 hint."
}

test "a hint that was left doesn't turn Undo off" {
  // The test browser works a hint out as it's asked for, and this is the slowest that's known.
  set_time_limit(600s)
  tab = open_tab("/?level=chancellor&dynasty=5622")
  tick(tab, [("Milo", "Dagmar")])
  tab.click("Undo")
  start_searching(tab)
  tab.click("Following dynasty")
  tab.click("Previous dynasty")
  tick_children(tab, "Dagmar", ["Milo", "Nesta"])
  tab.click("Start over")
  wait(30s)
  expect not tab.is_disabled("Undo")
  tab.click("Undo")
  expect marked(tab, "chosen").sorted() == ["Milo, child of Dagmar", "Nesta, child of Dagmar"]
  expect hints_counted(tab, "chancellor-5622") == 0
}

fn hints_counted(tab: BrowserTab, key: Str) -> Int {
  json.decode<Attempt>(tab.stored(:local, key) else return 0).hints
}

type Way = following | previous | level_tab | back | forward | address_bar

test "however a search is left, and however soon the player is back, it saves nothing" {
  set_time_limit(120s)
  (way, time_away) = (each(Way.all), each(0ms, 1s))
  home = "/?level=squire&dynasty=2"
  tab = open_tab(swanfell)
  for _ in 0..2 { tab.click("Following dynasty") }
  tab.back()
  expect tab.address() == home

  start_searching(tab)
  match way {
    :following => tab.click("Following dynasty")
    :previous => tab.click("Previous dynasty")
    :level_tab => tab.click(css("[role=tab]", showing: "Page"))
    :back => tab.back()
    :forward => tab.forward()
    :address_bar => tab.visit(swanfell)
  }

  wait(time_away)
  if way is :back { tab.forward() } else { tab.back() }
  expect tab.address() == home
  wait(1s)
  expect herald_says(tab) == ["6 royals still need a parent."]
  expect tab.stored_keys(:local) == ["shelf"]
}

test "a search ends as the browser puts the page away for Back" {
  tab = open_tab(swanfell)
  start_searching(tab)
  tab.fire_event(css("html"), "pagehide")
  wait(1s)
  expect herald_says(tab) == ["6 royals still need a parent."]
  expect hints_counted(tab, "squire-1") == 0
  expect ask(tab) == [first_hint]
}

type Step = ask | pause | cross | look_away | reload | switch_tabs

test "whatever is done in two tabs, the count of hints is the number that were shown" {
  set_time_limit(120s)
  var rng = random.new(each(1..=4)), steps = List<Step>()
  for _ in 0..20 {
    steps.push(:ask)
    for _ in 0..rng.below(3) { steps.push(Step.all[rng.below(Step.all.size)]) }
    steps.push(:pause)
  }

  // As in a real window, only one of the tabs is in front.
  tabs = [open_tab(swanfell), open_tab(swanfell)]
  tabs[1].hide()
  var front = 0, shown = 0, has_asked = [false, false]
  for step in steps {
    tab = tabs[front]
    match step {
      :ask => if tab.is_visible("Hint") {
        tab.press("h")
        has_asked[front] = true
      }
      :pause => wait(20ms)
      :cross => tab.press_in("Ivo, child of Joan", "x")
      :look_away => {
        tab.click("Following dynasty")
        tab.click("Previous dynasty")
      }
      :reload => tab.reload()
      :switch_tabs => {
        tab.hide()
        front = 1 - front
        tabs[front].show()
      }
    }

    if has_asked[front] and tabs[front].is_visible("Do it for me") {
      has_asked[front] = false
      shown += 1
    }

    expect hints_counted(tab, "squire-1") == shown
  }

  expect shown > 0
}

test "a hint that's found behind another tab is shown, and counted, once the player is back" {
  tab = open_tab(swanfell)
  start_searching(tab)
  tab.hide()
  wait(1s)
  expect hints_counted(tab, "squire-1") == 0
  tab.show()
  expect herald_says(tab) == [first_hint]
  expect hints_counted(tab, "squire-1") == 1
}

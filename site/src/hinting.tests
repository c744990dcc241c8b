// A hint takes a while to find, and the player needn't wait for it. In a test, every search takes
// 10 ms of the page's time, however long it would really take.
import json
import random
import test_tabs { BrowserTab, css, open_tab, wait }
import ./attempt { Attempt }
import ./court { ask, first_hint, herald_says, marked, searching, swanfell, tick, tick_children }

with test_tabs

const chancellor_97 = "/?level=chancellor&dynasty=97"

fn start_searching(tab: BrowserTab) {
  tab.click("Hint")
  expect herald_says(tab) == [searching]
}

// Solves Chancellor 97, and returns the score.
fn score_in_97(tab: BrowserTab) -> Text? {
  tick_children(tab, "Sigurd", ["Edith", "Hilda"])
  tick_children(tab, "Edith", ["Perkin", "Conrad", "Vidar"])
  tick_children(tab, "Conrad", ["Yvaine"])
  tick_children(tab, "Hilda", ["Rowena", "Ulric", "Leofric"])
  tick_children(tab, "Ulric", ["Thora"])
  tab.click("Proclaim this tree")
  tab.click("Skip")
  herald_says(tab).last()
}

test "a hint that's left for another dynasty or level isn't counted" {
  set_time_limit(300s)
  tab = open_tab(chancellor_97)
  start_searching(tab)
  tab.click(each("Following dynasty", css("[role=tab]", showing: "Squire")))
  wait(30s)
  tab.back()
  expect herald_says(tab) == ["10 royals still need a parent."]
  expect score_in_97(tab) == "Solved at the first try, with no hints."
}

test "a hint that was left doesn't cancel the next one" {
  set_time_limit(300s)
  tab = open_tab(chancellor_97)
  start_searching(tab)
  wait(3ms)
  tab.click("Following dynasty")
  tab.click("Previous dynasty")
  said = ask(tab)
  expect said == [
    "You can work out Leofric’s parent from just the chronicle and the word of the jester and the gardener.",
  ]
  wait(30s)
  expect herald_says(tab) == said
  expect score_in_97(tab) == "Solved at the first try, with 1 hint."
}

test "a hint that was left doesn't turn Undo off" {
  // The test browser works a hint out as it's asked for, and this is the slowest that's known.
  set_time_limit(600s)
  tab = open_tab("/?level=chancellor&dynasty=5622")
  tick(tab, [("Milo", "Dagmar")])
  tab.click("Undo")
  start_searching(tab)
  tab.click("Following dynasty")
  tab.click("Previous dynasty")
  tick_children(tab, "Dagmar", ["Milo", "Nesta"])
  tab.click("Start over")
  wait(30s)
  expect not tab.is_disabled("Undo")
  tab.click("Undo")
  expect marked(tab, "chosen").sorted() == ["Milo, child of Dagmar", "Nesta, child of Dagmar"]
  expect hints_counted(tab, "chancellor-5622") == 0
}

fn hints_counted(tab: BrowserTab, key: Str) -> Int {
  json.decode<Attempt>(tab.stored(:local, key) else return 0).hints
}

type Way = following | previous | level_tab | back | forward | address_bar

test "however a search is left, and however soon the player is back, it saves nothing" {
  set_time_limit(120s)
  (way, time_away) = (each(Way.all), each(0ms, 1s))
  home = "/?level=squire&dynasty=2"
  tab = open_tab(swanfell)
  for _ in 0..2 { tab.click("Following dynasty") }
  tab.back()
  expect tab.address() == home

  start_searching(tab)
  match way {
    :following => tab.click("Following dynasty")
    :previous => tab.click("Previous dynasty")
    :level_tab => tab.click(css("[role=tab]", showing: "Page"))
    :back => tab.back()
    :forward => tab.forward()
    :address_bar => tab.visit(swanfell)
  }

  wait(time_away)
  if way is :back { tab.forward() } else { tab.back() }
  expect tab.address() == home
  wait(1s)
  expect herald_says(tab) == ["6 royals still need a parent."]
  expect tab.stored_keys(:local) == ["shelf"]
}

test "a search ends as the browser puts the page away for Back" {
  tab = open_tab(swanfell)
  start_searching(tab)
  tab.fire_event(css("html"), "pagehide")
  wait(1s)
  expect herald_says(tab) == ["6 royals still need a parent."]
  expect hints_counted(tab, "squire-1") == 0
  expect ask(tab) == [first_hint]
}

type Step = ask | pause | cross | look_away | reload | switch_tabs

test "whatever is done in two tabs, the count of hints is the number that were shown" {
  set_time_limit(120s)
  var rng = random.new(each(1..=4)), steps = List<Step>()
  for _ in 0..20 {
    steps.push(:ask)
    for _ in 0..rng.below(3) { steps.push(Step.all[rng.below(Step.all.size)]) }
    steps.push(:pause)
  }

  // As in a real window, only one of the tabs is in front.
  tabs = [open_tab(swanfell), open_tab(swanfell)]
  tabs[1].hide()
  var front = 0, shown = 0, has_asked = [false, false]
  for step in steps {
    tab = tabs[front]
    match step {
      :ask => if tab.is_visible("Hint") {
        tab.press("h")
        has_asked[front] = true
      }
      :pause => wait(20ms)
      :cross => tab.press_in("Ivo, child of Joan", "x")
      :look_away => {
        tab.click("Following dynasty")
        tab.click("Previous dynasty")
      }
      :reload => tab.reload()
      :switch_tabs => {
        tab.hide()
        front = 1 - front
        tabs[front].show()
      }
    }

    if has_asked[front] and tabs[front].is_visible("Do it for me") {
      has_asked[front] = false
      shown += 1
    }

    expect hints_counted(tab, "squire-1") == shown
  }

  expect shown > 0
}

test "a hint that's found behind another tab is shown, and counted, once the player is back" {
  tab = open_tab(swanfell)
  start_searching(tab)
  tab.hide()
  wait(1s)
  expect hints_counted(tab, "squire-1") == 0
  tab.show()
  expect herald_says(tab) == [first_hint]
  expect hints_counted(tab, "squire-1") == 1
}

// Undo, Redo and "Start over", which doesn't ask first, since Undo can bring the sheet back.
import random
import test_tabs { css, open_tab, role, wait }
import ./court {
  ask, first_hint, herald_offers, herald_says, line_of, marked, put_behind, saved_after, siblings,
  solve, swanfell, tick, tick_answer,
}

with test_tabs

test "a solved sheet that was wiped comes back after a reload, a visit and another tab's hint" {
  set_time_limit(120s)
  first = open_tab(swanfell)
  put_behind(first, "Hilda", "Ivo")
  solve(first)
  (ticks, order) = (marked(first, "chosen"), siblings(first))
  first.click("Start over")
  first.reload()
  first.click("Following dynasty")
  first.click("Previous dynasty")
  second = open_tab(swanfell)
  expect ask(second) == [first_hint]
  expect marked(first, "chosen") == [] and not line_of(first).has("Hilda")

  expect not first.is_disabled("Undo")
  first.click("Undo")
  expect marked(first, "chosen") == ticks and siblings(first) == order
  expect herald_says(first) == ["Everyone has a parent. Are the siblings in order?"]
  expect line_of(first) == ["Wystan", "Joan", "Leofric", "Ivo", "Hilda", "Fulk"]

  first.click("Start over")
  tick(second, [("Joan", "Wystan")])
  expect first.is_disabled("Undo")
  for tab in [first, second] { expect marked(tab, "chosen") == ["Joan, child of Wystan"] }
}

test "a Redo of starting over is kept too, unlike one that rubs out the last tick" {
  tab = open_tab(swanfell)
  tick(tab, [("Joan", "Wystan")])
  is_wipe = each(true, false)
  if is_wipe { tab.click("Start over") } else { tick(tab, [("Joan", "Wystan")]) }
  tab.click("Undo")
  tab.click("Redo")
  tab.reload()
  expect tab.is_disabled("Undo") == not is_wipe
}

test "a cross and a place are wiped with no tick, come back after a reload, and are wiped again" {
  tab = open_tab(swanfell)
  tab.right_click("Ivo, child of Joan")
  put_behind(tab, "Hilda", "Leofric")
  tab.click("Start over")
  tab.reload()
  expect not tab.is_disabled("Undo") and tab.is_disabled("Redo") and tab.is_disabled("Start over")
  tab.click("Undo")
  expect marked(tab, "crossed") == ["Ivo, child of Joan"] and tab.is_disabled("Undo")
  expect line_of(tab) == ["Wystan", "Joan", "Leofric", "Hilda", "Ivo", "Fulk"]
  tab.click("Redo")
  expect marked(tab, "crossed") == [] and not line_of(tab).has("Hilda")
}

test "a wipe that's been written over can still be undone, but is no longer saved" {
  tab = open_tab(swanfell)
  tick(tab, [("Joan", "Wystan")])
  tab.click("Start over")
  tick(tab, [("Ivo", "Leofric")])
  tab.click("Undo")
  expect marked(tab, "chosen") == []
  tab.click("Undo")
  expect marked(tab, "chosen") == ["Joan, child of Wystan"]
  for button in ["Redo", "Redo", "Undo"] { tab.click(button) }
  tab.reload()
  expect marked(tab, "chosen") == [] and tab.is_disabled("Undo")
}

test "a solved sheet comes back unproclaimed, and keeps its count of hints and its crown" {
  tab = open_tab(swanfell)
  tick_answer(tab)
  ticks = marked(tab, "chosen")
  expect ask(tab) == ["There’s nothing left to mend."]
  expect herald_offers(tab) == ["Proclaim this tree"]
  for button in ["Proclaim this tree", "Skip", "Start over", "Undo"] { tab.click(button) }
  expect marked(tab, "chosen") == ticks
  expect herald_says(tab) == ["Everyone has a parent. Are the siblings in order?"]
  expect tab.texts(css(".level small"))[1] == "1 solved"
  for button in ["Proclaim this tree", "Skip"] { tab.click(button) }
  expect herald_says(tab).last() == "Solved at the first try, with 1 hint."
  expect tab.texts(css(".level small"))[1] == "1 solved"
}

const squares: List<Text> = ["Joan, child of Wystan", "Ivo, child of Leofric"]

// In this plain model of Undo, a sheet says which of those squares are ticked.
data Change { before: [Bool; 2], after: [Bool; 2], is_wipe: Bool = false }
data Memory { done: List<Change> = [], undone: List<Change> = [] }
type Step = toggle | start_over | undo | redo | hint | reload | look_away

const blank = [false, false]

// While time passes, a tooltip with the same words may open.
fn tool(name: Str) -> Text { role(:button, name) }

test "whatever two tabs do, Undo has its own tab's steps, or else the wipe that made the sheet" {
  set_time_limit(300s)
  var rng = random.new(each(1..=4))
  tabs = [open_tab(swanfell), open_tab(swanfell)]
  var sheet = blank, memories = [Memory {}, Memory {}], wipe: Change? = none, at = 0
  for _ in 0..150 {
    if rng.chance(0.2) { at = 1 - at }
    tab = tabs[at]
    var memory = copy memories[at], has_saved = true
    match Step.all[rng.below(Step.all.size)] {
      :toggle => {
        (which, before) = (rng.below(2), sheet)
        tab.press_in(squares[which], "enter")
        sheet[which] = not sheet[which]
        memory = Memory { done: memory.done + [Change { before, after: sheet }] }
        wipe = none
      }
      :start_over => {
        if sheet == blank { continue }
        tab.click(tool("Start over"))
        change = Change { before: sheet, after: blank, is_wipe: true }
        (sheet, wipe, memory) = (blank, change, Memory { done: memory.done + [change] })
      }
      :undo => {
        change = memory.done.pop() else wipe else continue
        tab.click(tool("Undo"))
        memory.undone.push(change)
        (sheet, wipe) = (change.before, none)
      }
      :redo => {
        change = memory.undone.pop() else continue
        tab.click(tool("Redo"))
        memory.done.push(change)
        (sheet, wipe) = (change.after, if change.is_wipe { change } else { none })
      }
      :hint => {
        if not tab.is_visible("Hint") { continue }
        tab.press("h")
        wait(1s)
      }
      :reload => {
        tab.reload()
        (memory, has_saved) = (Memory {}, false)
      }
      :look_away => {
        tab.click("Following dynasty")
        tab.click("Previous dynasty")
        (memory, has_saved) = (Memory {}, false)
      }
    }

    memories[at] = memory
    if has_saved { memories[1 - at] = Memory {} }
    for number, seen in tabs {
      expect squares.map(square => seen.attribute(square, "aria-pressed") == "true") == sheet
      expect seen.is_disabled(tool("Undo")) == (memories[number].done.is_empty() and wipe is none)
      expect seen.is_disabled(tool("Redo")) == memories[number].undone.is_empty()
    }
  }
}

test "bringing back a wiped sheet never overwrites work that this tab hadn't heard of" {
  theirs = saved_after([("Joan", "Wystan")])
  tab = open_tab(swanfell)
  tick(tab, [("Ivo", "Leofric")])
  tab.click("Start over")
  tab.reload()
  tab.store(:local, "squire-1", theirs, is_heard: false)
  tab.press("ctrl+z")
  expect tab.stored(:local, "squire-1") == theirs
  expect marked(tab, "chosen") == ["Joan, child of Wystan"]
  expect tab.is_disabled("Undo") and tab.is_disabled("Redo")
}

import test_tabs { becomes_true, css, open_tab }
import ./court {
  ask, first_hint, handle_of, herald_offers, herald_says, line_of, make_older, marked, put_behind,
  saved_after, siblings, solve, square, swanfell, tick, tick_answer, wearer,
}

with test_tabs

test "ticks, crosses and the order of siblings last through a reload" {
  tab = open_tab(swanfell)
  tick(tab, [("Fulk", "Wystan"), ("Joan", "Wystan")])
  tab.right_click(square("Ivo", "Joan"))
  tab.reload()
  expect marked(tab, "chosen") == ["Joan, child of Wystan", "Fulk, child of Wystan"]
  expect marked(tab, "crossed") == ["Ivo, child of Joan"]
  expect siblings(tab) == ["Fulk", "Joan"]
}

test "a solved puzzle stays solved, and says how many tries it took" {
  tab = open_tab(swanfell)
  tick_answer(tab)
  tick(tab, [("Cecily", "Fulk")])
  tab.click("Proclaim this tree")
  tab.click("Start over")
  solve(tab)
  tab.reload()
  expect herald_says(tab) == ["Long live King Fulk!", "Solved in 2 tries, with no hints."]
  expect wearer(tab) == "Fulk" and tab.count(css(".confetti")) == 0
}

test "a refusal lasts through a reload, and a hint doesn't, though both are counted" {
  tab = open_tab(swanfell)
  tick_answer(tab)
  tick(tab, [("Cecily", "Leofric")])
  tab.click("Proclaim this tree")
  tab.reload()
  expect herald_says(tab)[0] == "The minstrel objects" and herald_offers(tab) == ["Hint"]
  expect ask(tab) == ["You’ve given Cecily the wrong parent."]
  tab.reload()
  expect herald_says(tab)[0] == "The minstrel objects"
  tick(tab, [("Cecily", "Ivo")])
  tab.click("Proclaim this tree")
  tab.click("Skip")
  expect herald_says(tab).last() == "Solved in 2 tries, with 1 hint."
}

test "each step is saved in the form that it always has been" {
  counts = `"is_proclaimed":false,"refusals":0,"hints":0`
  rest = `"births":[0,0,0,0,0,0,0],"ruled_out":[],"line":[]`
  ticked = `"parents":[null,null,null,0,null,null,null],"generations":[0,0,0,1,0,0,0]`
  rubbed_out = `"parents":[null,null,null,null,null,null,null],"generations":[0,0,0,0,0,0,0]`
  with_tick = "\{\"sheet\":\{{ticked},{rest}\},{counts}\}"
  tab = open_tab(swanfell)
  for (control, saved) in [
    (square("Joan", "Wystan"), with_tick),
    ("Start over", "\{{counts},\"wiped\":\{{ticked},{rest}\}\}"),
    ("Undo", with_tick),
    ("Undo", "\{{counts}\}"),
    ("Redo", with_tick),
    (square("Joan", "Wystan"), "\{\"sheet\":\{{rubbed_out},{rest}\},{counts}\}"),
  ] {
    tab.click(control)
    expect tab.stored(:local, "squire-1") == saved
  }
}

// The page wrote this for the answer, before a sheet had a line.
const old_sheet = `{"parents":[null,6,0,0,6,4,0],"generations":[0,2,1,1,2,3,1],"births":[0,0,2,0,1,0,1],"ruled_out":[]}`

test "work that was saved before there was a line still opens" {
  tab = open_tab(swanfell)
  tab.store(:local, "squire-1", `{"sheet":` + old_sheet + `,"refusals":1,"hints":2}`)
  tab.reload()
  tab.click("Proclaim this tree")
  tab.click("Skip")
  expect herald_says(tab) == ["Long live King Fulk!", "Solved in 2 tries, with 2 hints."]
}

test "a sheet that was solved before there was a line shows the true one" {
  tab = open_tab(swanfell)
  tab.store(:local, "squire-1", `{"sheet":` + old_sheet + `,"is_proclaimed":true}`)
  tab.reload()
  expect line_of(tab) == ["Wystan", "Joan", "Leofric", "Hilda", "Ivo", "Cecily", "Fulk"]
}

test "two tabs share a sheet, and neither can undo the other's work" {
  (first, second) = (open_tab(swanfell), open_tab(swanfell))
  tick(first, [("Joan", "Wystan")])
  tick(second, [("Ivo", "Leofric")])
  expect marked(first, "chosen") == ["Joan, child of Wystan", "Ivo, child of Leofric"]
  expect first.is_disabled("Undo") and not second.is_disabled("Undo")
}

test "saved text that's damaged, or for another size of family, gives a blank sheet" {
  too_small = json.encode(Attempt { sheet: Sheet(1), is_proclaimed: true })
  for text in ["not json", too_small] {
    tab = open_tab(swanfell)
    tab.store(:local, "squire-1", text)
    tab.reload()
    expect herald_says(tab) == ["6 royals still need a parent."]
  }
}

test "a wiped sheet for another size of family comes back blank" {
  tab = open_tab(swanfell)
  tab.store(:local, "squire-1", json.encode(Attempt { wiped: Sheet(1) }))
  tab.click("Undo")
  expect herald_says(tab) == ["6 royals still need a parent."] and tab.is_disabled("Undo")
}

test "an unfinished sheet isn't judged, even if it was saved as proclaimed" {
  tab = open_tab(swanfell)
  tab.store(:local, "squire-1", json.encode(Attempt { sheet: Sheet(7), is_proclaimed: true }))
  tab.reload()
  expect herald_says(tab) == ["6 royals still need a parent."]
}

test "a puzzle can be solved even when nothing can be saved" {
  tab = open_tab(swanfell)
  tab.set_storage_full(true)
  solve(tab)
  expect herald_says(tab) == ["Long live King Fulk!", "Solved at the first try, with no hints."]
}

test "work goes on when storage fills up partway, and is all saved once there's room" {
  tab = open_tab(swanfell)
  tick(tab, [("Joan", "Wystan")])
  tab.set_storage_full(true)
  tick(tab, [("Leofric", "Wystan"), ("Fulk", "Wystan")])
  tab.set_storage_full(false)
  tick(tab, [("Hilda", "Leofric")])
  tab.reload()
  expect herald_says(tab) == ["2 royals still need a parent."]
}

test "a tick doesn't wipe out work that this tab hadn't heard of" {
  tab = open_tab(swanfell)
  tab.store(:local, "squire-1", saved_after([("Joan", "Wystan")]), is_heard: false)
  tick(tab, [("Cecily", "Ivo")])
  expect marked(tab, "chosen").has("Joan, child of Wystan")
}

test "whatever a tab does, work that it hadn't heard of is kept, and then shown" {
  set_time_limit(120s)

  // This leaves a finished sheet with a mistake, and something both to undo and to redo.
  tab = open_tab(swanfell)
  tick_answer(tab)
  tick(tab, [("Cecily", "Fulk"), ("Cecily", "Joan")])
  tab.click("Undo")
  control = each(
    square("Ivo", "Joan"),
    "Move Ivo",
    handle_of("Hilda"),
    "Undo",
    "Redo",
    "Start over",
    "Hint",
    "Do it for me",
    "Proclaim this tree",
  )

  if control == "Do it for me" { expect ask(tab) == ["You’ve given Cecily the wrong parent."] }

  theirs = saved_after([("Joan", "Wystan")])
  tab.store(:local, "squire-1", theirs, is_heard: false)
  if control == "Move Ivo" {
    make_older(tab, "Ivo")
  } else if control == handle_of("Hilda") {
    put_behind(tab, "Hilda", "Joan")
  } else {
    tab.click(control)
  }

  expect becomes_true(30s, () => herald_says(tab) == ["5 royals still need a parent."])
  expect tab.stored(:local, "squire-1") == theirs
  expect tab.is_disabled("Undo") and tab.is_disabled("Redo")
}

test "a hint can be had even if the saved count of them is as large as it can be" {
  tab = open_tab(swanfell)
  tab.store(:local, "squire-1", `{"hints":72057594037927936}`)
  expect ask(tab) == [first_hint]
}

test "a puzzle can be played to the end from any saved counts, and neither ever goes down" {
  set_time_limit(120s)
  counts: List<Size> = [0, (1 << 56) - 1, 1 << 56]
  before = Attempt { refusals: each(counts), hints: each(counts) }
  tab = open_tab(swanfell)
  tab.store(:local, "squire-1", json.encode(before))
  tick_answer(tab)
  tick(tab, [("Cecily", "Fulk")])
  tab.click("Proclaim this tree")
  expect ask(tab) == ["You’ve given Cecily the wrong parent."]
  tick(tab, [("Cecily", "Ivo")])
  tab.click("Proclaim this tree")
  tab.click("Skip")
  expect herald_says(tab)[0] == "Long live King Fulk!"

  after = json.decode<Attempt>(tab.stored(:local, "squire-1") else panic("the work is saved"))
  expect after.refusals >= max(1, before.refusals) and after.hints >= max(1, before.hints)
}

// "Start over" doesn't ask first, so Undo has to be able to bring the sheet back.
import test_tabs { css, open_tab }
import ./court { ask, herald_says, line_of, marked, put_behind, solve, swanfell, tick }

with test_tabs

test "a solved sheet that was wiped comes back after a reload, a visit and another tab's hint" {
  set_time_limit(120s)
  first = open_tab(swanfell)
  put_behind(first, "Hilda", "Ivo")
  solve(first)
  (ticks, siblings) = (marked(first, "chosen"), first.texts(css(".sibling")))
  first.click("Start over")
  first.reload()
  first.click("Following dynasty")
  first.click("Previous dynasty")
  second = open_tab(swanfell)
  expect ask(second) == ["You can work out Joan’s parent from just the chronicle."]
  expect marked(first, "chosen") == [] and not line_of(first).has("Hilda")

  expect not first.is_disabled("Undo")
  first.click("Undo")
  expect marked(first, "chosen") == ticks and first.texts(css(".sibling")) == siblings
  expect herald_says(first) == ["Everyone has a parent. Are the siblings in order?"]
  expect line_of(first) == ["Wystan", "Joan", "Leofric", "Ivo", "Hilda", "Fulk"]

  first.click("Start over")
  tick(second, [("Joan", "Wystan")])
  expect first.is_disabled("Undo")
  for tab in [first, second] { expect marked(tab, "chosen") == ["Joan, child of Wystan"] }
}

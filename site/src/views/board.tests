import test_tabs { becomes_true, open_tab, wait }
import ../court { herald_says, marked, solve, square, swanfell, tick }

with test_tabs

test "the keys undo and redo" {
  tab = open_tab(swanfell)
  tick(tab, [("Joan", "Wystan"), ("Ivo", "Joan")])
  tab.press("ctrl+z")
  expect marked(tab, "chosen") == ["Joan, child of Wystan"]
  tab.press("ctrl+shift+z")
  expect marked(tab, "chosen").size == 2
}

test "H asks for a hint, which is counted once, and never after the puzzle is solved" {
  tab = open_tab(swanfell)
  for _ in 0..2 {
    tab.press_in(square("Joan", "Wystan"), "h")
    expect becomes_true(30s, () => tab.is_visible("Do it for me"))
  }

  solve(tab)
  tab.press_in(square("Joan", "Wystan"), "h")
  wait(1s)
  expect herald_says(tab) == ["Long live King Fulk!", "Solved at the first try, with 1 hint."]
}

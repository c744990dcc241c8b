import test_tabs { becomes_true, css, open_tab, wait }
import ../court { herald_says, hold, marked, solve, square, swanfell, tick }

with test_tabs

test "the keys undo and redo" {
  tab = open_tab(swanfell)
  tick(tab, [("Joan", "Wystan"), ("Ivo", "Joan")])
  tab.press("ctrl+z")
  expect marked(tab, "chosen") == ["Joan, child of Wystan"]
  tab.press("ctrl+shift+z")
  expect marked(tab, "chosen").size == 2
}

test "H asks for a hint, which is counted once, and never after the puzzle is solved" {
  tab = open_tab(swanfell)
  for _ in 0..2 {
    tab.press_in(square("Joan", "Wystan"), "h")
    expect becomes_true(30s, () => tab.is_visible("Do it for me"))
  }

  solve(tab)
  tab.press_in(square("Joan", "Wystan"), "h")
  wait(1s)
  expect herald_says(tab) == ["Long live King Fulk!", "Solved at the first try, with 1 hint."]
}

test "H asks for a hint straight after the help that says so has been closed" {
  tab = open_tab(swanfell)
  tab.click("How to play")
  tab.click("To the archives")
  tab.press("h")
  expect becomes_true(30s, () => tab.is_visible("Do it for me"))
}

test "each key works wherever the focus is, unless the help is open" {
  set_time_limit(120s)
  tab = open_tab(swanfell)
  tick(tab, [("Ivo", "Leofric")])

  // The click takes the focus away altogether, and Tab then goes to each control in turn.
  tab.click(css("h1"))
  for _ in 0..25 {
    tab.press("ctrl+z")
    expect tab.count(css(".square.chosen")) == 0
    tab.press("ctrl+shift+z")
    expect tab.count(css(".square.chosen")) == 1 and not tab.is_visible("Do it for me")
    tab.press("h")
    expect becomes_true(30s, () => tab.is_visible("Do it for me"))
    tab.press("tab")
  }

  tab.click("How to play")
  tab.press("ctrl+z")
  tab.click("To the archives")
  expect tab.count(css(".square.chosen")) == 1
}

test "the keys act on the puzzle that's open, however it was reached" {
  tab = open_tab(swanfell)
  solve(tab)
  tab.click(each("Next dynasty", "Following dynasty", css("[role=tab]", showing: "Page")))
  tab.press("h")
  expect becomes_true(30s, () => tab.is_visible("Do it for me"))
}

test "whatever a key switches on, it stays on for as long as the key is held" {
  set_time_limit(120s)
  tab = open_tab(swanfell)
  tick(tab, [("Ivo", "Leofric"), ("Hilda", "Leofric")])
  (target, keys, switched_on) = each(
    (square("Joan", "Ivo"), "x", ".square.crossed"),
    (square("Joan", "Ivo"), "shift x", ".square.crossed"),
    (square("Joan", "Ivo"), "ContextMenu", ".square.crossed"),
    (square("Joan", "Ivo"), "shift F10", ".square.crossed"),
    (square("Joan", "Ivo"), "enter", ".square.chosen[aria-label^=Joan]"),
    ("Ivo’s relatives", "enter", ".member[aria-pressed=true]"),
    ("Ivo’s relatives", "space", ".member[aria-pressed=true]"),
  )
  tab.focus(target)
  for key in keys.words() { tab.key_down(key) }
  last = keys.words().list().last() else panic("there's a key")
  for _ in 0..3 {
    expect tab.count(css(switched_on)) == 1
    tab.key_repeat(last)
  }

  // A fresh press switches it off again.
  tab.key_up(last)
  hold(tab, last, 1)
  expect tab.count(css(switched_on)) == 0
}

test "the largest puzzle fits across a phone, a tablet and a laptop" {
  set_time_limit(120s)
  tab = open_tab("/?level=chancellor&dynasty=1")
  for width in [360, 760, 1100, 1440] {
    tab.resize(width, 800)
    expect not tab.overflows_horizontally(css("html"))
    expect not tab.overflows_horizontally(css(".desk"))
      and not tab.overflows_horizontally(css(".timeline"))
  }
}

test "on a phone, the next dynasty opens at the top of the page" {
  tab = open_tab(swanfell)
  tab.resize(390, 700)
  solve(tab)
  expect tab.bounding_box(css("h1")).y < 0.0
  tab.click("Next dynasty")
  wait(1s)
  expect tab.bounding_box(css("h1")).y >= 0.0
}

test "random clicks, keys and reloads never break the page" {
  set_time_limit(120s)
  open_tab(swanfell).run_random_steps(60)
}

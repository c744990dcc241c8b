import test_tabs { css, open_tab }
import ../court {
  hold, marked, put_behind, red_remarks, reigns_marked, siblings, square, swanfell, tick,
  tick_children,
}

with test_tabs

test "the grid is in the chronicle's order, and has no row for the founder" {
  tab = open_tab(swanfell)
  people: List<Text> = ["Wystan", "Joan", "Leofric", "Ivo", "Fulk", "Cecily", "Hilda"]
  expect tab.texts(css(".grid thead th")) == people
  expect tab.texts(css(".grid tbody th")) == people[1..]
  expect tab.count(css(".square")) == 6 * 6
}

test "a second tick in a row replaces the first, and a tick is rubbed out by another click" {
  tab = open_tab(swanfell)
  tick(tab, [("Ivo", "Joan"), ("Ivo", "Leofric")])
  expect marked(tab, "chosen") == ["Ivo, child of Leofric"]
  expect tab.attribute(square("Ivo", "Leofric"), "aria-pressed") == "true"
  tick(tab, [("Ivo", "Leofric")])
  expect marked(tab, "chosen") == []
}

test "a loop is shaded in advance, and refused with a reason" {
  tab = open_tab(swanfell)
  tick(tab, [("Ivo", "Leofric"), ("Cecily", "Ivo")])
  expect marked(tab, "looping")
    == ["Leofric, child of Ivo", "Leofric, child of Cecily", "Ivo, child of Cecily"]
  tick(tab, [("Leofric", "Cecily")])
  expect tab.is_visible(
    "Nobody can be their own ancestor, and you have Cecily descending from Leofric."
  )
  expect marked(tab, "chosen") == ["Ivo, child of Leofric", "Cecily, child of Ivo"]
}

test "a square is shaded if its parent stands behind its child in the line" {
  tab = open_tab(swanfell)
  expect marked(tab, "shaded") == [
    "Joan, child of Leofric", "Joan, child of Ivo", "Joan, child of Fulk", "Leofric, child of Ivo",
    "Leofric, child of Fulk", "Ivo, child of Fulk",
  ]
  put_behind(tab, "Hilda", "Ivo")
  expect marked(tab, "shaded").filter(label => label.contains("Hilda")) == [
    "Joan, child of Hilda",
    "Leofric, child of Hilda",
    "Ivo, child of Hilda",
    "Hilda, child of Fulk",
  ]
  expect tab.count(css(".shaded")) == 10
}

test "a shaded square is no cross, and can still be ticked or crossed" {
  tab = open_tab(swanfell)
  expect tab.count(css(".square svg")) == 0
  expect tab.attribute(square("Joan", "Ivo"), "aria-description") == "Shaded by your line"
  tick(tab, [("Ivo", "Fulk")])
  tab.right_click(square("Joan", "Ivo"))
  expect marked(tab, "shaded.chosen") == ["Ivo, child of Fulk"]
  expect marked(tab, "shaded.crossed") == ["Joan, child of Ivo"]
}

test "a square is ruled out by the pen, a right-click or the X key" {
  tab = open_tab(swanfell)
  tab.right_click(square("Joan", "Ivo"))
  tab.press_in(square("Joan", "Fulk"), "x")
  tab.click("Rule out")
  tick(tab, [("Joan", "Hilda")])
  expect marked(tab, "crossed")
    == ["Joan, child of Ivo", "Joan, child of Fulk", "Joan, child of Hilda"]
  tick(tab, [("Joan", "Hilda")])
  tab.click("Parent")
  tick(tab, [("Joan", "Ivo")])
  expect marked(tab, "crossed") == ["Joan, child of Fulk"]
  expect marked(tab, "chosen") == ["Joan, child of Ivo"]
}

test "a cross rubs out a tick in one step, and a tick over that cross makes the child youngest" {
  tab = open_tab(swanfell)
  tick_children(tab, "Wystan", ["Joan", "Leofric", "Fulk"])
  tab.click("Rule out")
  tab.click(square("Joan", "Wystan"))
  expect marked(tab, "crossed") == ["Joan, child of Wystan"]
  expect siblings(tab) == ["Leofric", "Fulk"]
  tab.click("Undo")
  expect siblings(tab) == ["Joan", "Leofric", "Fulk"] and marked(tab, "crossed") == []
  tab.click("Redo")
  tab.click("Parent")
  tab.click(square("Joan", "Wystan"))
  expect siblings(tab) == ["Leofric", "Fulk", "Joan"] and marked(tab, "crossed") == []
  expect reigns_marked(tab, "disagrees") == ["Joan"]
  expect red_remarks(tab) == ["Joan was Fulk’s elder sister."]
}

test "a square that would make a loop can be crossed, and a refused tick leaves the cross" {
  warning = "Nobody can be their own ancestor, and you have Ivo descending from Leofric."
  tab = open_tab(swanfell)
  tick(tab, [("Ivo", "Leofric")])
  tab.right_click(square("Leofric", "Ivo"))
  expect not tab.is_visible(warning)
  tick(tab, [("Leofric", "Ivo")])
  expect tab.is_visible(warning) and marked(tab, "crossed") == ["Leofric, child of Ivo"]
  tab.click("Undo")
  expect marked(tab, "crossed") == [] and marked(tab, "chosen") == ["Ivo, child of Leofric"]
}

test "holding X rules a square out once, and is one step for Undo" {
  tab = open_tab(swanfell)
  tab.focus(square("Joan", "Ivo"))
  hold(tab, "x", each(1..=3))
  expect marked(tab, "crossed") == ["Joan, child of Ivo"]
  tab.click("Undo")
  expect marked(tab, "crossed") == [] and tab.is_disabled("Undo")
}

test "the arrow keys step over the diagonal, and stop at the edges" {
  tab = open_tab(swanfell)
  tab.press_in(square("Joan", "Wystan"), "right")
  expect tab.is_focused(square("Joan", "Leofric"))
  tab.press("up")
  expect tab.is_focused(square("Joan", "Leofric"))
  tab.press("down")
  tab.press("enter")
  expect marked(tab, "chosen") == ["Ivo, child of Leofric"]
}

test "each change can be undone and redone, even starting over" {
  tab = open_tab(swanfell)
  expect tab.is_disabled("Undo") and tab.is_disabled("Redo") and tab.is_disabled("Start over")
  tick(tab, [("Joan", "Wystan"), ("Ivo", "Joan"), ("Joan", "Ivo")])
  tab.click("Start over")
  expect marked(tab, "chosen") == []
  tab.click("Undo")
  expect marked(tab, "chosen").size == 2

  // The loop that was refused isn't a step.
  tab.click("Undo")
  expect marked(tab, "chosen") == ["Joan, child of Wystan"]
  tab.click("Redo")
  expect marked(tab, "chosen").size == 2
}

import test_tabs { css, open_tab }
import ../court {
  herald_says, hold, make_older, objection_to, reigns_marked, swanfell, tick, tick_children,
  wait_for_hint,
}

with test_tabs

test "on a blank sheet no reign says anything yet, and two have no mark" {
  tab = open_tab(swanfell)
  expect reigns_marked(tab, "untested") == ["Joan", "Leofric", "Ivo"]
  expect tab.texts(css(".monarch:not(:has(.seal)) b")) == ["Wystan", "Fulk"]
  expect tab.count(css(".objected")) == 0
}

test "one wrong tick turns a reign red, and choosing it says why" {
  tab = open_tab(swanfell)
  tick(tab, [("Ivo", "Fulk")])
  expect reigns_marked(tab, "disagrees") == ["Ivo"]
  expect tab.attribute(css(".monarchs .disagrees .seal"), "aria-label") == "Your tree disagrees"
  expect objection_to(tab, "Ivo", ".monarchs") == [
    "Fulk had the better claim",
    "When Leofric died, the crown went to Ivo. But Fulk was still alive, and in your tree he is Ivo’s father.",
  ]
}

test "red reigns name the foremost rival in the herald's words, and are neither tries nor hints" {
  tab = open_tab(swanfell)
  tick_children(tab, "Wystan", ["Joan", "Fulk", "Leofric"])
  tick_children(tab, "Leofric", ["Hilda", "Ivo"])
  tick_children(tab, "Ivo", ["Cecily"])
  expect reigns_marked(tab, "agrees") == ["Joan"]
  expect reigns_marked(tab, "disagrees") == ["Leofric", "Ivo"]
  expect objection_to(tab, "Ivo", ".monarchs")[0] == "Fulk had the better claim"
  said = objection_to(tab, "Leofric", ".monarchs")
  expect said == [
    "Fulk had the better claim",
    "When Joan died, the crown went to Leofric. But Fulk was still alive, and in your tree he is Leofric’s elder brother.",
  ]

  tab.click("Proclaim this tree")
  expect herald_says(tab) == said
  make_older(tab, "Leofric")
  expect reigns_marked(tab, "agrees") == ["Joan", "Leofric", "Ivo"]
  tab.click("Proclaim this tree")
  tab.click("Skip")
  expect herald_says(tab).last() == "Solved in 2 tries, with no hints."
}

test "the keys still work while a reign is being explained, and the words go with the mark" {
  tab = open_tab(swanfell)
  tick(tab, [("Ivo", "Fulk")])
  tab.press_in(css(".objected"), "enter")
  expect tab.is_visible("Fulk had the better claim")
  tab.press("h")
  expect wait_for_hint(tab) == ["You’ve given Ivo the wrong parent."]
  tab.press("ctrl+z")
  expect not tab.is_visible("Fulk had the better claim")
}

test "holding a key on a red reign opens its words once, and Escape goes back to it" {
  tab = open_tab(swanfell)
  tick(tab, [("Ivo", "Fulk")])
  tab.focus(css(".objected"))
  hold(tab, each("enter", "space"), each(1..=2))
  expect tab.is_visible("Fulk had the better claim")
  tab.press("escape")
  expect tab.count(css(".objection")) == 0 and tab.is_focused(css(".objected"))
}

import test_tabs { css, open_tab }
import ../court { herald_says, marked, siblings, square, swanfell, tick, tick_answer, wearer }

with test_tabs

test "a tree can't be proclaimed until everyone has a parent" {
  tab = open_tab(swanfell)
  expect herald_says(tab) == ["6 royals still need a parent."]
  tick_answer(tab)
  expect not tab.is_disabled("Proclaim this tree")
  tick(tab, [("Cecily", "Ivo")])
  expect herald_says(tab) == ["1 royal still needs a parent."]
    and tab.is_disabled("Proclaim this tree")
}

test "a wrong succession names the living person who had the better claim" {
  tab = open_tab(swanfell)
  tick_answer(tab)

  // Ticking Leofric again makes him the youngest, behind Fulk.
  tick(tab, [("Leofric", "Wystan"), ("Leofric", "Wystan")])
  tab.click("Proclaim this tree")
  expect herald_says(tab) == [
    "Fulk had the better claim",
    "When Joan died, the crown went to Leofric. But Fulk was still alive, and in your tree he is Leofric’s elder brother.",
  ]
  expect wearer(tab) == "Fulk"
  expect tab.texts(css(".dead .name")) == ["†Wystan", "†Joan"]
  expect tab.texts(css(".claimant .name")) == ["Fulk"]
    and tab.texts(css(".crowned .name")) == ["Leofric"]
  expect tab.texts(css(".timeline .now b")) == ["Leofric", "Joan"]
}

test "a tree with the right succession can still be refused by the gossip" {
  tab = open_tab(swanfell)
  tick_answer(tab)
  tick(tab, [("Cecily", "Leofric")])
  tab.click("Proclaim this tree")
  expect herald_says(tab) == [
    "The minstrel objects",
    "Your tree crowns everyone in the right order, but it doesn’t bear out that Cecily was Joan’s great-niece.",
  ]
}

test "a verdict goes as soon as the tree changes, even by Undo" {
  tab = open_tab(swanfell)
  tick_answer(tab)
  tick(tab, [("Cecily", "Wystan"), ("Fulk", "Joan")])
  tab.click("Proclaim this tree")
  expect wearer(tab) == "Fulk"
  tab.click("Undo")
  expect herald_says(tab) == ["Everyone has a parent. Are the siblings in order?"]
  expect wearer(tab) == "Wystan" and tab.count(css(".dead")) == 0
}

test "a solved puzzle is locked, until it's started over" {
  tab = open_tab(swanfell)
  tick_answer(tab)
  tab.click("Proclaim this tree")
  expect herald_says(tab)[0] == "The tree is true"
  tab.press_in(square("Ivo", "Joan"), "enter")
  tab.press("x")
  expect marked(tab, "chosen").has("Ivo, child of Leofric") and marked(tab, "crossed") == []
  expect tab.is_disabled("Undo") and tab.is_visible("Signed and sealed.")
  expect tab.count(css(".brood[inert]")) == 2
  tab.click("Start over")
  expect herald_says(tab) == ["6 royals still need a parent."]
}

test "a sibling who's dropped after the tree has been proclaimed doesn't unsolve it" {
  tab = open_tab(swanfell)
  tick_answer(tab)
  tab.hover("Move Fulk")
  tab.pointer_down()
  tab.point_at("Move Leofric", 3.0, 10.0)
  tab.point_at("Move Joan", 3.0, 10.0)
  tab.press_in("Proclaim this tree", "enter")
  tab.pointer_up()
  expect herald_says(tab)[0] == "The tree is true"
  expect siblings(tab) == ["Joan", "Leofric", "Fulk", "Hilda", "Ivo"]
}

import test_tabs { css, open_tab }
import ../court { make_older, siblings, swanfell, tick }

with test_tabs

test "siblings line up in the order that they were ticked, once there are two" {
  tab = open_tab(swanfell)
  tick(tab, [("Fulk", "Wystan"), ("Ivo", "Leofric")])
  expect tab.is_visible("Siblings will line up here.") and tab.count(css(".brood")) == 0
  tick(tab, [("Joan", "Wystan"), ("Hilda", "Leofric")])
  expect tab.texts(css(".brood h3")) == ["Wystan’s children", "Leofric’s children"]
  expect siblings(tab) == ["Fulk", "Joan", "Ivo", "Hilda"]
}

test "anyone's children can be ranked, even if that parent never reigned" {
  tab = open_tab(swanfell)
  royals: List<Str> = ["Wystan", "Joan", "Leofric", "Ivo", "Fulk", "Cecily", "Hilda"]
  for parent in royals {
    children = royals[1..].filter(child => child != parent)
    tick(tab, [(children[0], parent), (children[1], parent)])
    expect tab.texts(css(".brood h3")) == ["{parent}’s children"]
    tab.click("Start over")
  }
}

test "siblings are ranked by dragging or by the keys, and that can be undone" {
  tab = open_tab(swanfell)
  tick(tab, [("Fulk", "Wystan"), ("Leofric", "Wystan"), ("Joan", "Wystan")])
  tab.drag("Move Joan", "Move Fulk")
  expect siblings(tab) == ["Joan", "Fulk", "Leofric"]
  make_older(tab, "Leofric")
  expect siblings(tab) == ["Joan", "Leofric", "Fulk"]
  tab.click("Undo")
  expect siblings(tab) == ["Joan", "Fulk", "Leofric"]
}

test "a move that's abandoned changes nothing" {
  tab = open_tab(swanfell)
  tick(tab, [("Fulk", "Wystan"), ("Joan", "Wystan")])
  tab.press_in("Move Joan", "space")
  tab.press("left")
  tab.press("escape")
  expect siblings(tab) == ["Fulk", "Joan"]
}

import test_tabs { BrowserTab, css, open_tab }
import ../court { numbers_in, place_of, solve, spot_of, swanfell, tick, tick_answer }

with test_tabs

fn description(tab: BrowserTab) -> Text? { tab.attribute(css(".tapestry"), "aria-label") }

test "everyone starts on the bench, which goes once it's empty" {
  tab = open_tab(swanfell)
  expect description(tab) == "Your family tree. Nobody has a parent yet."
  expect tab.count(css(".bench")) == 1 and tab.count(css(".descent")) == 0
  tick_answer(tab)
  expect tab.count(css(".bench")) == 0 and tab.count(css(".descent")) == 6
  expect description(tab)
    == "Your family tree. Wystan had Joan, then Leofric, then Fulk. "
      + "Leofric had Hilda, then Ivo. Ivo had Cecily."
}

test "each line runs from a parent down to their child, and the eldest is on the left" {
  tab = open_tab(swanfell)
  tick_answer(tab)
  for (child, parent) in [
    ("Joan", "Wystan"), ("Hilda", "Leofric"), ("Ivo", "Leofric"), ("Cecily", "Ivo"),
  ] {
    path = tab.attribute(css(".descent[data-child={child}]"), "d") else panic("a line has a path")
    [from_x, from_y, _, to_x, to_y] = numbers_in(path) else panic("a line has one bend")
    (above, below) = (spot_of(tab, parent), spot_of(tab, child))
    expect from_x == above.0 and to_x == below.0 and above.1 < from_y < to_y < below.1
  }

  expect spot_of(tab, "Joan").0 < spot_of(tab, "Leofric").0 < spot_of(tab, "Fulk").0
}

test "a branch that isn't joined to the founder hangs loose" {
  tab = open_tab(swanfell)
  tick(tab, [("Ivo", "Leofric")])
  expect tab.count(css(".loose")) == 1 and tab.count(css("[data-name=Leofric] .loose")) == 1
  tick(tab, [("Leofric", "Wystan")])
  expect tab.count(css(".loose")) == 0
}

test "a monarch is numbered by their reign" {
  tab = open_tab(swanfell)
  expect tab.texts(css("[data-name=Ivo] .reign")) == ["4"]
  expect tab.count(css("[data-name=Hilda] .reign")) == 0
}

test "choosing a face labels those who are joined to it, and keeps up with the grid" {
  tab = open_tab(swanfell)
  tick(tab, [("Joan", "Wystan"), ("Leofric", "Wystan"), ("Cecily", "Ivo")])
  tab.click("Cecily’s relatives")
  expect tab.texts(css(".note")) == ["father"]
  tick(tab, [("Ivo", "Leofric")])

  // These are Wystan, Joan, Leofric and Ivo.
  expect tab.texts(css(".note")) == ["great-grandfather", "great-aunt", "grandfather", "father"]
  tab.press_in("Cecily’s relatives", "enter")
  expect tab.texts(css(".note")) == []
}

test "the crown is drawn on its wearer" {
  tab = open_tab(swanfell)
  solve(tab)
  expect place_of(tab, "[data-wearer]") == spot_of(tab, "Fulk")
}

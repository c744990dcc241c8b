import test_tabs { BrowserTab, css, open_tab, wait }
import ./court { herald_says, swanfell, tick_answer, wearer }

with test_tabs

fn solved_tab() -> BrowserTab {
  tab = open_tab(swanfell)
  tick_answer(tab)
  tab.click("Proclaim this tree")
  tab
}

test "the crown hops through a solved tree, a death at a time" {
  tab = solved_tab()
  wait(time_per_moment / 2)
  for dead, (crowned, story) in [
    ("Wystan", "King Wystan founds the House of Swanfell."),
    ("Joan", "Wystan dies, and the crown passes to his daughter, Joan."),
    ("Leofric", "Joan dies, and the crown passes to her brother, Leofric."),
    ("Leofric", "Cecily dies without ever reigning."),
    ("Leofric", "Hilda dies without ever reigning."),
    ("Ivo", "Leofric dies, and the crown passes to his son, Ivo."),
    ("Fulk", "Ivo dies, and the crown passes to his uncle, Fulk."),
  ] {
    expect herald_says(tab) == ["The tree is true", story]
    expect wearer(tab) == crowned and tab.count(css(".dead")) == dead
    expect tab.texts(css(".monarchs .now b")) == [crowned]
    wait(time_per_moment)
  }

  expect herald_says(tab)[0] == "Long live King Fulk!"
  expect wearer(tab) == "Fulk" and tab.count(css(".dead")) == 0 and tab.count(css(".confetti")) == 1
  wait(time_to_celebrate)
  expect tab.count(css(".confetti")) == 0
}

test "the procession can be skipped, and played again" {
  tab = solved_tab()
  tab.click("Skip")
  wait(time_per_moment * 2)
  expect wearer(tab) == "Fulk"
  tab.click("Replay")
  expect wearer(tab) == "Wystan" and tab.count(css(".confetti")) == 0
}

test "starting over in the middle of the procession leaves nothing of it" {
  tab = solved_tab()
  wait(time_per_moment * 3)
  tab.click("Start over")
  for _ in 0..6 {
    expect wearer(tab) == "Wystan" and tab.count(css(".dead, .confetti, .now")) == 0
    wait(time_per_moment)
  }
}

test "a double-click on Proclaim doesn't skip the procession" {
  tab = open_tab(swanfell)
  tick_answer(tab)
  tab.double_click("Proclaim this tree")
  expect herald_says(tab)[0] == "The tree is true"
}

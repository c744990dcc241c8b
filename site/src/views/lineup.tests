import test_tabs { css, open_tab, wait }
import ../court {
  ashholt, handle_of, herald_says, line_of, marked, objection_to, open_phone, put_behind,
  red_places, swanfell, tick, tick_answer, tick_children, who_waits,
}

with test_tabs

const monarchs: List<Text> = ["Wystan", "Joan", "Leofric", "Ivo", "Fulk"]

fn tag(name: Str) -> Text { css(".tag", showing: name) }

test "the line starts with the monarchs, and only the uncrowned can be moved" {
  tab = open_tab(swanfell)
  expect tab.is_visible("The line of succession")
  expect line_of(tab) == monarchs and who_waits(tab) == ["Cecily", "Hilda"]
  expect tab.is_visible(handle_of("Hilda")) and not tab.is_visible(handle_of("Ivo"))
  tab.drag(tag("Ivo"), tag("Joan"))
  tab.drag(css(".divider"), tag("Joan"))
  expect line_of(tab) == monarchs and tab.is_disabled("Undo")
}

test "the keys reach every place after the founder, and take someone out again" {
  tab = open_tab(swanfell)
  for at, monarch in monarchs {
    put_behind(tab, "Hilda", monarch)
    expect line_of(tab) == monarchs[..at + 1] + ["Hilda"] + monarchs[at + 1..]
    expect who_waits(tab) == ["Cecily"] and tab.is_focused(handle_of("Hilda"))
  }

  for key in ["space", "right", "space"] { tab.press(key) }
  expect line_of(tab) == monarchs and who_waits(tab) == ["Cecily", "Hilda"]
  expect tab.is_disabled("Start over")

  tab.press("space")
  for _ in 0..10 { tab.press("left") }
  tab.press("space")
  expect line_of(tab)[..3] == ["Wystan", "Hilda", "Joan"]
}

test "the mouse puts someone in, moves them and takes them out" {
  tab = open_tab(swanfell)
  tab.drag(tag("Hilda"), tag("Leofric"))
  expect line_of(tab) == ["Wystan", "Joan", "Hilda", "Leofric", "Ivo", "Fulk"]
  wait(1s)
  tab.drag(tag("Hilda"), tag("Wystan"))
  expect line_of(tab) == ["Wystan", "Hilda", "Joan", "Leofric", "Ivo", "Fulk"]
  wait(1s)
  tab.drag(tag("Hilda"), tag("Cecily"))
  expect line_of(tab) == monarchs and who_waits(tab) == ["Cecily", "Hilda"]
}

test "on a phone, a tap on a handle and a tap on a place do the same" {
  tab = open_phone(swanfell)
  for (name, place, line) in [
    ("Hilda", tag("Ivo"), "Wystan Joan Leofric Hilda Ivo Fulk"),
    ("Cecily", css(".divider"), "Wystan Joan Leofric Hilda Ivo Fulk Cecily"),
    ("Cecily", tag("Joan"), "Wystan Cecily Joan Leofric Hilda Ivo Fulk"),
    ("Hilda", css(".divider"), "Wystan Cecily Joan Leofric Ivo Fulk"),
  ] {
    tab.tap(handle_of(name))
    tab.tap(place)
    wait(1s)
    expect line_of(tab).join(" ") == line
  }
}

test "a finger can drag someone into the line" {
  tab = open_phone(swanfell)
  tab.finger_down(tag("Hilda"), 30.0, 16.0)
  wait(1s)
  for x in [20.0, 10.0] {
    tab.finger_move(tag("Joan"), x, 16.0)
    wait(100ms)
  }

  tab.finger_up()
  expect line_of(tab).has("Hilda") and who_waits(tab) == ["Cecily"]
}

test "each change is one step for Undo, and shuffling those who wait is none" {
  tab = open_tab(swanfell)
  put_behind(tab, "Cecily", "Hilda")
  expect who_waits(tab) == ["Cecily", "Hilda"] and tab.is_disabled("Undo")
  put_behind(tab, "Hilda", "Joan")
  put_behind(tab, "Hilda", "Ivo")
  tab.click("Start over")
  expect line_of(tab) == monarchs
  for at in [4, 2] {
    tab.click("Undo")
    expect line_of(tab).find("Hilda") == at
  }

  tab.click("Undo")
  expect line_of(tab) == monarchs and tab.is_disabled("Undo")
  tab.click("Redo")
  expect line_of(tab).find("Hilda") == 2
}

test "two tabs share the line, and it lasts through a reload" {
  (first, second) = (open_tab(swanfell), open_tab(swanfell))
  put_behind(first, "Hilda", "Leofric")
  tick(second, [("Hilda", "Fulk")])
  put_behind(second, "Cecily", "Fulk")
  expect line_of(first) == ["Wystan", "Joan", "Leofric", "Hilda", "Ivo", "Fulk", "Cecily"]
  expect first.is_disabled("Undo")
  first.reload()
  expect line_of(first) == line_of(second) and marked(first, "chosen") == ["Hilda, child of Fulk"]
}

test "someone who's held while another tab changes the line lands where the gap is" {
  (first, second) = (open_tab(swanfell), open_tab(swanfell))
  first.press_in(handle_of("Hilda"), "space")
  for _ in 0..4 { first.press("left") }
  put_behind(second, "Cecily", "Fulk")
  first.press("space")
  expect line_of(second) == ["Wystan", "Joan", "Leofric", "Hilda", "Ivo", "Fulk", "Cecily"]
}

test "proclaiming ignores the line, and a solved sheet shows the true one, sealed" {
  tab = open_tab(swanfell)
  tick_answer(tab)
  put_behind(tab, "Cecily", "Wystan")
  expect red_places(tab) == ["Cecily"]
  tab.click("Proclaim this tree")
  tab.click("Skip")
  expect herald_says(tab).last() == "Solved at the first try, with no hints."
  truth: List<Text> = ["Wystan", "Joan", "Leofric", "Hilda", "Ivo", "Cecily", "Fulk"]
  expect line_of(tab) == truth and not tab.is_visible(handle_of("Cecily"))
  expect tab.count(css(".disagrees")) == 0
  tab.drag(tag("Cecily"), tag("Joan"))
  expect line_of(tab) == truth
  tab.click("Start over")
  expect line_of(tab) == monarchs and who_waits(tab) == ["Cecily", "Hilda"]
}

test "a place ahead of a monarch is red only if they were alive at the crowning" {
  tab = open_tab(swanfell)
  put_behind(tab, "Hilda", "Joan")
  expect red_places(tab) == ["Hilda"]
  expect tab.count(css(".lineup .seal[role=img][aria-label='This place clashes']")) == 1
  expect objection_to(tab, "Hilda", ".lineup") == [
    "Hilda clashes with Leofric",
    "Your line has Hilda ahead of Leofric. But Hilda was still alive when Leofric was crowned, so she stood behind him.",
  ]

  // The first of these is her true place, and the second isn't.
  for monarch in ["Leofric", "Ivo"] {
    put_behind(tab, "Hilda", monarch)
    expect tab.count(css(".lineup .seal")) == 0
  }
}

test "a place is red if the tree has it the other way round, even if it's the true one" {
  tab = open_tab(ashholt)
  tick_children(tab, "Tancred", ["Edmund", "Petra"])
  expect tab.count(css(".disagrees")) == 0
  put_behind(tab, "Petra", "Ulric")
  expect objection_to(tab, "Petra", ".lineup") == [
    "Petra clashes with Edmund",
    "Your line has Petra ahead of Edmund. But in your tree Edmund is Petra’s elder brother.",
  ]
}

test "two of the uncrowned who clash are both red, and each names the other" {
  tab = open_tab(swanfell)
  put_behind(tab, "Cecily", "Fulk")
  put_behind(tab, "Hilda", "Cecily")
  tick(tab, [("Cecily", "Hilda")])
  expect red_places(tab) == ["Cecily", "Hilda"]
  reason = "Your line has Cecily ahead of Hilda. But in your tree Hilda is Cecily’s mother."
  expect objection_to(tab, "Cecily", ".lineup") == ["Cecily clashes with Hilda", reason]
  expect objection_to(tab, "Hilda", ".lineup") == ["Hilda clashes with Cecily", reason]
}

test "pressing on the words about a red place doesn't move it" {
  tab = open_tab(swanfell)
  put_behind(tab, "Hilda", "Joan")
  tab.click(css(".lineup .objected"))
  tab.drag(css(".objection p"), tag("Fulk"))
  expect line_of(tab).find("Hilda") == 2
}

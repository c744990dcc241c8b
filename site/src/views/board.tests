import json
import test_tabs { BrowserTab, css, open_tab, wait }
import ../attempt { Attempt }
import ../court {
  ask, handle_of, herald_says, hold, line_of, marked, put_behind, red_places, solve, square,
  swanfell, tick, tick_children, wait_for_hint,
}
import ../rules/level { Level }
import ../rules/puzzle { Puzzle }
import ../rules/sheet { Sheet }

with test_tabs

test "the keys undo and redo" {
  tab = open_tab(swanfell)
  tick(tab, [("Joan", "Wystan"), ("Ivo", "Joan")])
  tab.press("ctrl+z")
  expect marked(tab, "chosen") == ["Joan, child of Wystan"]
  tab.press("ctrl+shift+z")
  expect marked(tab, "chosen").size == 2
}

test "each key works wherever the focus is, unless the help is open" {
  set_time_limit(120s)
  tab = open_tab(swanfell)
  tick(tab, [("Ivo", "Leofric")])

  // The click takes the focus away altogether, and Tab then goes to each control in turn.
  tab.click(css("h1"))
  for _ in 0..25 {
    tab.press("ctrl+z")
    expect tab.count(css(".square.chosen")) == 0
    tab.press("ctrl+shift+z")
    expect tab.count(css(".square.chosen")) == 1 and not tab.is_visible("Do it for me")
    tab.press("h")
    expect wait_for_hint(tab)[0].starts_with("You can work out")
    tab.press("tab")
  }

  tab.click("How to play")
  tab.press("ctrl+z")
  tab.click("To the archives")
  expect tab.count(css(".square.chosen")) == 1
}

test "the keys act on the puzzle that's open, however it was reached" {
  tab = open_tab(swanfell)
  solve(tab)
  tab.click(each("Next dynasty", "Following dynasty", css("[role=tab]", showing: "Page")))
  tab.press("h")
  expect wait_for_hint(tab)[0].starts_with("You can work out")
}

test "whatever a key switches on, it stays on for as long as the key is held" {
  set_time_limit(120s)
  tab = open_tab(swanfell)
  tick(tab, [("Ivo", "Leofric"), ("Hilda", "Leofric")])
  (target, keys, switched_on) = each(
    (square("Joan", "Ivo"), "x", ".square.crossed"),
    (square("Joan", "Ivo"), "shift x", ".square.crossed"),
    (square("Joan", "Ivo"), "ContextMenu", ".square.crossed"),
    (square("Joan", "Ivo"), "shift F10", ".square.crossed"),
    (square("Joan", "Ivo"), "enter", ".square.chosen[aria-label^=Joan]"),
    ("Ivo’s relatives", "enter", ".member[aria-pressed=true]"),
    ("Ivo’s relatives", "space", ".member[aria-pressed=true]"),
  )
  tab.focus(target)
  for key in keys.words() { tab.key_down(key) }
  last = keys.words().list().last() else panic("there's a key")
  for _ in 0..3 {
    expect tab.count(css(switched_on)) == 1
    tab.key_repeat(last)
  }

  // A fresh press switches it off again.
  tab.key_up(last)
  hold(tab, last, 1)
  expect tab.count(css(switched_on)) == 0
}

// Returns a selector for each red mark on the page.
fn red_marks(tab: BrowserTab) -> List<Text> {
  red = "[data-standing=disagrees]"
  found = [".monarchs li", ".lineup .sortable-row", ".gossip li"]
    .flat_map(row => List.filled_by(12, at => "{row}:nth-child({at + 1}) {red}"))
    .filter(selector => tab.count(css(selector)) > 0)
  expect found.size == tab.count(css(red))
  found
}

type Choice = tap | click | enter | space

test "every red mark opens its words by tap, click or key, and leaves a hint or a verdict alone" {
  set_time_limit(120s)
  tab = open_tab(swanfell)
  tab.resize(390, 800)
  put_behind(tab, "Hilda", "Ivo")
  tick_children(tab, "Wystan", ["Fulk", "Joan", "Leofric", "Ivo"])
  tick_children(tab, "Fulk", ["Hilda", "Cecily"])
  if each(true, false) { _ = ask(tab) } else { tab.click("Proclaim this tree") }
  for part in [".monarchs", ".lineup", ".gossip"] { expect tab.count(css("{part} .disagrees")) > 0 }

  (said, saved) = (herald_says(tab), tab.stored(:local, "squire-1"))
  for mark in red_marks(tab) {
    for choice in Choice.all {
      match choice {
        :tap => tab.tap(css(mark))
        :click => tab.click(css(mark))
        :enter | :space => tab.press_in(css(mark.replace(" [", " button:has([") + ")"), choice.name)
      }

      expect tab.texts(css(".objection h3")).size == 1
      box = tab.bounding_box(css(".objection"))
      expect 0.0 <= box.x <= 390.0 - box.width and 0.0 <= box.y <= 800.0 - box.height
      tab.press("escape")
      expect herald_says(tab) == said and tab.stored(:local, "squire-1") == saved
    }
  }
}

test "the largest puzzle fits across a phone, a tablet and a laptop" {
  set_time_limit(120s)
  tab = open_tab("/?level=chancellor&dynasty=1")
  for width in [360, 760, 1100, 1440] {
    tab.resize(width, 800)
    expect not tab.overflows_horizontally(css("html"))
    expect not tab.overflows_horizontally(css(".desk"))
      and not tab.overflows_horizontally(css(".timeline"))
  }
}

fn check_fit(tab: BrowserTab) {
  tab.resize(1366, 768)
  expect tab.bounding_box(css("h1")).y >= 0.0
  for target in [css(".timeline"), css(".lineup"), css(".grid"), css(".herald"), "Hint"] {
    box = tab.bounding_box(target)
    expect box.y >= 0.0 and box.y + box.height <= 768.0 and box.x + box.width <= 1366.0
  }

  for width in [1366, 390] {
    tab.resize(width, 800)
    for part in ["html", ".timeline", ".lineup", ".desk"] {
      expect not tab.overflows_horizontally(css(part))
    }
  }
}

test "the longest line can be made by the keys alone, and fits a laptop and a phone" {
  set_time_limit(120s)
  tab = open_tab("/?level=chancellor&dynasty=2")
  tab.resize(1366, 768)
  for (name, steps) in [("Freya", 6), ("Aldith", 2), ("Norbert", 2), ("Viola", 2)] {
    for _ in 0..10 {
      if not tab.is_focused(handle_of(name)) { tab.press("tab") }
    }

    tab.press("space")
    for _ in 0..steps { tab.press("left") }
    tab.press("space")
  }

  expect line_of(tab).join(" ")
    == "Conrad Maud Freya Sybil Hugh Perkin Roland Aldith Norbert Viola Isolde"
  expect tab.count(css(".disagrees")) == 0 and tab.count(css(".shaded")) == 45

  // Tab passed through the whole board, which scrolled the page.
  tab.focus("How to play")
  check_fit(tab)
}

test "at every level, the page still fits with red places and a refusal on it" {
  set_time_limit(120s)
  tab = open_tab(swanfell)
  tab.set_reduced_motion(true)

  // Chancellor 907 has some of the longest names.
  for (level, number) in [(Level.page, 1), (:squire, 1), (:herald, 7), (:chancellor, 907)] {
    chronicle = Puzzle(level, number).evidence.chronicle
    (roll, monarchs) = (chronicle.roll(), chronicle.monarchs())
    uncrowned = roll[monarchs.size..]
    var sheet = Sheet(level.size)
    for child in monarchs[1..].reversed() + uncrowned { expect sheet.link(child, roll[0]) }
    sheet.set_line(monarchs[..1] + uncrowned + monarchs[1..])
    tab.store(:local, "{level.name}-{number}", json.encode(Attempt { sheet, is_proclaimed: true }))
    tab.visit("/?level={level.name}&dynasty={number}")
    expect tab.count(css(".herald.refused")) == 1 and not red_places(tab).is_empty()
    check_fit(tab)
  }
}

test "on a phone, the next dynasty opens at the top of the page" {
  tab = open_tab(swanfell)
  tab.resize(390, 700)
  solve(tab)
  expect tab.bounding_box(css("h1")).y < 0.0
  tab.click("Next dynasty")
  wait(1s)
  expect tab.bounding_box(css("h1")).y >= 0.0
}

test "random clicks, keys and reloads never break the page" {
  set_time_limit(120s)
  open_tab(swanfell).run_random_steps(60)
}

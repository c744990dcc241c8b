import test_tabs { BrowserTab, css, open_tab }
import ./court {
  ashholt, herald_offers, herald_says, marked, solve, swanfell, tick, tick_answer, tick_children,
}

with test_tabs

fn choose_level(tab: BrowserTab, title: Str) { tab.click(css("[role=tab]", showing: title)) }

test "each level has its own size, and remembers which dynasty was open" {
  tab = open_tab("/")
  expect tab.address() == "/?level=page&dynasty=1" and tab.is_disabled("Previous dynasty")
  tab.click("Following dynasty")
  for (title, size) in [("Squire", 7), ("Herald", 9), ("Chancellor", 11), ("Page", 5)] {
    choose_level(tab, title)
    expect tab.count(css(".figure")) == size
    expect tab.texts(css("[role=tab][aria-selected=true]")) == ["{title} {size} royals"]
  }

  expect tab.address() == "/?level=page&dynasty=2"
}

test "another puzzle has a sheet and an Undo of its own, and Back returns" {
  tab = open_tab(swanfell)
  tick(tab, [("Joan", "Wystan")])
  tab.click("Following dynasty")
  expect tab.is_visible("The House of Goldcourt")
  expect marked(tab, "chosen") == [] and tab.is_disabled("Undo")
  tab.back()
  expect tab.is_visible("The House of Swanfell")
}

test "the bare address resumes the last puzzle, which another tab can't then change" {
  first = open_tab(swanfell)
  second = open_tab("/")
  expect second.address() == swanfell
  first.click("Following dynasty")
  expect second.is_visible("The House of Swanfell")
}

test "a solved dynasty is marked, and counted once however often it's solved" {
  tab = open_tab(swanfell)
  expect tab.count(css(".won")) == 0
  solve(tab)
  tab.click("Start over")
  solve(tab)
  expect tab.count(css(".won")) == 1
  expect tab.texts(css(".level small")) == ["5 royals", "1 solved", "9 royals", "11 royals"]
}

test "Next dynasty passes over those that are solved" {
  tab = open_tab(swanfell)
  tab.store(
    :local,
    "shelf",
    `{"solved":[{"level":"squire","dynasty":2},{"level":"page","dynasty":3}]}`,
  )
  solve(tab)
  tab.click("Next dynasty")
  expect tab.address() == "/?level=squire&dynasty=3"
}

test "nothing follows the last dynasty, and an address beyond it resumes the last puzzle" {
  tab = open_tab("/?level=page&dynasty=999999")
  expect tab.is_disabled("Following dynasty")
  tick_children(tab, "Roland", ["Sybil", "Wystan"])
  tick(tab, [("Berthe", "Wystan"), ("Joan", "Berthe")])
  tab.click("Proclaim this tree")
  tab.click("Skip")
  expect herald_says(tab)[0] == "Long live Queen Joan!" and herald_offers(tab) == ["Replay"]
  tab.visit(ashholt)
  tab.visit("/?level=page&dynasty=1000000")
  expect tab.address() == ashholt and tab.is_visible("The House of Ashholt")
}

test "a dynasty whose crown couldn't be saved gets it back when it's opened" {
  tab = open_tab(swanfell)
  before = tab.stored(:local, "shelf")
  solve(tab)

  // This is what a full storage is left with. Proclaiming makes the sheet no longer, so that's
  // saved.
  tab.store(:local, "shelf", before)
  tab.reload()
  expect tab.is_visible("Long live King Fulk!") and tab.count(css(".won")) == 1
}

test "whatever became of the shelf, opening a dynasty crowns it just if its tree was accepted" {
  tab = open_tab(swanfell)
  tick_answer(tab)
  (is_right, is_proclaimed) = (each(true, false), each(true, false))
  if not is_right { tick(tab, [("Cecily", "Fulk")]) }
  if is_proclaimed { tab.click("Proclaim this tree") }
  tab.click("Following dynasty")

  other_win = `{"solved":[{"level":"page","dynasty":3}]}`
  shelf: Text? = each(none, "not json", other_win)
  tab.store(:local, "shelf", shelf)
  tab.back()
  tab.click("Following dynasty")
  tab.reload()
  expect tab.texts(css(".level small"))[..2] == [
    if shelf == other_win { "1 solved" } else { "5 royals" },
    if is_right and is_proclaimed { "1 solved" } else { "7 royals" },
  ]
}

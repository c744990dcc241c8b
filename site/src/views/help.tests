import test_tabs { css, open_tab, role }
import ../court { swanfell, tick }

with test_tabs

test "the help opens and closes" {
  tab = open_tab(swanfell)
  tab.click("How to play")
  expect tab.is_visible(role(:dialog))
  tab.click("To the archives")
  expect not tab.is_visible(role(:dialog))
  tab.click("How to play")
  tab.press("escape")
  expect not tab.is_visible(role(:dialog))
}

test "the sample family's numbers are its order of succession" {
  sheet = sample_sheet()
  expect sheet.branch(0).map(seat => seat.person) == sheet.people()
}

test "the help says that a green mark only agrees so far" {
  tab = open_tab(swanfell)
  tab.click("How to play")
  expect tab.has_text(role(:dialog), "Your tree agrees so far")
}

test "Squire 8 calls an only child a firstborn, and the help says that it may" {
  tab = open_tab("/?level=squire&dynasty=8")
  expect tab.texts(css(".gossip p")).has("Norbert was a firstborn child.")
  tab.click("How to play")
  expect tab.has_text(role(:dialog), "An only child counts as a firstborn")
}

test "every tooltip is on something that takes the focus, or else its words are in the help" {
  tab = open_tab(swanfell)

  // This gives the gossip one of each mark.
  tick(tab, [("Ivo", "Leofric"), ("Hilda", "Leofric")])
  tab.click("How to play")
  explained = tab.texts(css("dialog li")).map(line => ":not([data-tip='{line}'])").join("")
  expect tab.count(css("[data-tip]")) > 0
  expect tab.count(css("[data-tip]:not(button, [tabindex='0']){explained}")) == 0
}

import test_tabs { BrowserTab, css, open_tab, role }
import ../court { put_behind, swanfell, tick }
import ../rules/gossip { Remark }
import ../rules/level { Level }
import ../rules/model { Family }
import ../rules/puzzle { Puzzle }

with test_tabs

test "the help opens and closes" {
  tab = open_tab(swanfell)
  tab.click("How to play")
  expect tab.is_visible(role(:dialog))
  tab.click("To the archives")
  expect not tab.is_visible(role(:dialog))
  tab.click("How to play")
  tab.press("escape")
  expect not tab.is_visible(role(:dialog))
}

test "the help's button is in view on a laptop without scrolling" {
  tab = open_tab(swanfell)
  tab.resize(1366, 768)
  tab.click("How to play")
  (dialog, button) = (tab.bounding_box(role(:dialog)), tab.bounding_box("To the archives"))
  expect button.y + button.height <= dialog.y + dialog.height
}

test "the sample family's numbers are its order of succession" {
  sheet = sample_sheet()
  expect sheet.branch(0).map(seat => seat.person) == sheet.people()
}

test "the help says that a green mark only agrees so far" {
  tab = open_tab(swanfell)
  tab.click("How to play")
  expect tab.has_text(role(:dialog), "Your tree agrees so far")
}

test "the help says where a tick puts a child, whether it's the player's or a hint's" {
  tab = open_tab(swanfell)
  tab.click("How to play")
  expect tab.has_text(role(:dialog), "Your own tick makes the child the youngest")
  expect tab.has_text(
    role(:dialog),
    "“Do it for me” ticks a parent, it also puts that parent’s children so far in their true order",
  )
}

test "the help explains the line, the marks and the shading" {
  tab = open_tab(swanfell)
  tab.click("How to play")
  for words in [
    "To take them out, move them past “Waiting”",
    "A reign is red if your tree puts any rival ahead of the monarch",
    "An uncrowned royal’s place is red if",
    "The grid shades a square blue if its parent stands behind its child",
  ] {
    expect tab.has_text(role(:dialog), words)
  }
}

test "the help says that the line can turn a remark red, and which remarks" {
  tab = open_tab(swanfell)
  tab.click("How to play")
  for words in [
    "Your line can turn a remark red, but never green",
    "While some royal still needs a parent, a remark is red if it says who stands ahead",
    "Once everyone has a parent, each remark is green if it’s true of your tree, and red if it isn’t, whatever your line has",
    "A mother or father is ahead of their daughter or son, with any “grand” or “great” added",
    "Someone who “was descended from” another is behind them",
    "An elder sister or brother is ahead of the younger",
  ] {
    expect tab.has_text(role(:dialog), words)
  }
}

test "Squire 8 calls an only child a firstborn, and the help says that it may" {
  tab = open_tab("/?level=squire&dynasty=8")
  expect tab.texts(css(".gossip p")).has("Norbert was a firstborn child.")
  tab.click("How to play")
  expect tab.has_text(role(:dialog), "An only child counts as a firstborn")
}

// If a true remark's words suggest relatives whom its subject didn't have, this is what the player
// needs to have been told. The match has no `else`, so that a new kind of remark gets some thought.
fn warning_for(remark: Remark, family: Family) -> Text? {
  is_only_child = family.children.any(brood => brood == [remark.subject])
  is_childless = family.children[remark.subject].is_empty()
  match remark.fact {
    :born(_) => if is_only_child { "An only child counts as a firstborn" } else { none }
    :no_grandchildren => if is_childless { "may have had no children" } else { none }

    // These name the other person, or say how many there were.
    :kin_to(_, _) | :elder_sibling_of(_) | :same_generation_as(_) | :descended_from(_) => none
    :not_descended_from(_) | :not_child_of(_) | :youngest(_) | :childless => none
  }
}

test "the help warns of every remark that suggests relatives who never lived" {
  set_time_limit(120s)
  var warnings = Set<Text>()
  for level in [Level.page, Level.squire, Level.herald] {
    // Few dynasties say that a childless royal never had a grandchild. Herald 381 is the first.
    for number in List.filled_by(40, at => at + 1) + [381] {
      puzzle = Puzzle(level, number)
      family = model.from_tree(puzzle.answer)
      for remark in puzzle.evidence.gossip {
        warnings.add(warning_for(remark, family) else continue)
      }
    }
  }

  tab = open_tab(swanfell)
  tab.click("How to play")
  expect warnings.size == 2
  expect warnings.keys().filter(warning => not tab.has_text(role(:dialog), warning)) == []
}

fn expect_tooltips_explained(tab: BrowserTab) {
  tab.click("How to play")
  explained = tab.texts(css("dialog li")).map(line => ":not([data-tip='{line}'])").join("")
  expect tab.count(css("[data-tip]")) > 0
  expect tab.count(css("[data-tip]:not(button, [tabindex='0']){explained}")) == 0
  tab.click("To the archives")
}

test "every tooltip is on something that takes the focus, or else its words are in the help" {
  tab = open_tab(swanfell)

  // The line gives the gossip its own mark, and then the ticks give it one of each of the tree's.
  put_behind(tab, "Hilda", "Ivo")
  expect_tooltips_explained(tab)
  tick(tab, [("Ivo", "Leofric"), ("Hilda", "Leofric")])
  expect_tooltips_explained(tab)
}

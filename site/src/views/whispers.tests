import test_tabs { BrowserTab, css, open_tab }
import ../court { ashholt, red_remarks, swanfell, tick, tick_children }

with test_tabs

const untested = "Your tree doesn’t say yet"
const agrees = "Your tree agrees so far"
const disagrees = "Your tree disagrees"

const rosemont = "/?level=squire&dynasty=8"
const elderwick = "/?level=herald&dynasty=3"

fn standings(tab: BrowserTab) -> List<Text?> {
  List.filled_by(tab.count(css(".gossip li")), at => {
    tab.attribute(css(".gossip li:nth-child({at + 1}) .seal"), "aria-label")
  })
}

fn standing_of(tab: BrowserTab, remark: Str) -> Text? {
  standings(tab)[try tab.texts(css(".gossip p")).find(remark)]
}

test "each remark shows whether the tree agrees with it so far" {
  tab = open_tab(swanfell)
  tick(tab, [("Ivo", "Leofric"), ("Hilda", "Leofric")])
  expect standings(tab) == [disagrees, untested, untested, agrees]
}

test "a second child isn't marked wrong while their elder sister is still to be placed" {
  tab = open_tab(ashholt)
  tick_children(tab, "Tancred", ["Edmund", "Norbert"])
  expect standings(tab) == [untested, untested, untested, untested]
  expect red_remarks(tab) == []
}

test "a second child with one elder sibling agrees" {
  tab = open_tab(ashholt)
  tick_children(tab, "Tancred", ["Petra", "Edmund", "Norbert"])
  expect standing_of(tab, "Edmund was a second child.") == agrees
  expect standing_of(tab, "Petra was Norbert’s elder sister.") == agrees
}

test "a second child with two elder siblings disagrees" {
  tab = open_tab(ashholt)
  tick_children(tab, "Tancred", ["Petra", "Norbert", "Edmund"])
  expect standing_of(tab, "Edmund was a second child.") == disagrees
  expect red_remarks(tab) == ["Edmund was a second child."]
}

test "too few elder siblings disagrees only once everyone has a parent" {
  tab = open_tab(ashholt)
  tick_children(tab, "Ulric", ["Tancred", "Alaric"])
  tick_children(tab, "Tancred", ["Edmund", "Petra", "Norbert"])
  expect tab.is_visible("1 royal still needs a parent.")
  expect standing_of(tab, "Edmund was a second child.") == untested
  tick_children(tab, "Edmund", ["Jasper"])
  expect standing_of(tab, "Edmund was a second child.") == disagrees
  tab.click("Undo")
  expect standing_of(tab, "Edmund was a second child.") == untested
}

test "three children of four don't say who was second, or who was youngest" {
  tab = open_tab(rosemont)
  tick_children(tab, "Hugh", ["Fulk", "Wilma", "Berthe"])
  expect standing_of(tab, "Fulk was a second child.") == untested
  expect standing_of(tab, "Berthe was the youngest of four children.") == untested
}

test "a firstborn with an elder sibling disagrees" {
  tab = open_tab(rosemont)
  tick_children(tab, "Alaric", ["Isolde", "Norbert"])
  expect standing_of(tab, "Norbert was a firstborn child.") == disagrees
}

test "a second child agrees once the missing sibling is dragged to the front" {
  tab = open_tab(elderwick)
  tick_children(tab, "Edmund", ["Dagmar", "Rowena"])
  expect standing_of(tab, "Dagmar was a second child.") == untested
  tick_children(tab, "Edmund", ["Milo"])
  tab.drag("Move Milo", "Move Dagmar")
  expect tab.texts(css(".sibling")) == ["Milo", "Dagmar", "Rowena"]
  expect standing_of(tab, "Dagmar was a second child.") == agrees
}

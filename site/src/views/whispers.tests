import test_tabs { BrowserTab, css, in_row, open_tab }
import ../court {
  ashholt, ask, line_of, open_phone, put_behind, red_places, red_remarks, siblings, swanfell,
  take_out, tick, tick_answer, tick_children,
}

with test_tabs

const untested = "Your tree doesn’t say yet"
const agrees = "Your tree agrees so far"
const disagrees = "Your tree disagrees"
const line_disagrees = "Your line disagrees"

const rosemont = "/?level=squire&dynasty=8"
const elderwick = "/?level=herald&dynasty=3"

const hilda_was_elder = "Hilda was Ivo’s elder sister."

fn standings(tab: BrowserTab) -> List<Text?> {
  List.filled_by(tab.count(css(".gossip li")), at => {
    tab.attribute(css(".gossip li:nth-child({at + 1}) .seal"), "aria-label")
  })
}

fn standing_of(tab: BrowserTab, remark: Str) -> Text? {
  standings(tab)[try tab.texts(css(".gossip p")).find(remark)]
}

test "each remark shows whether the tree agrees with it so far" {
  tab = open_tab(swanfell)
  tick(tab, [("Ivo", "Leofric"), ("Hilda", "Leofric")])
  expect standings(tab) == [disagrees, untested, untested, agrees]
}

test "a second child isn't marked wrong while their elder sister is still to be placed" {
  tab = open_tab(ashholt)
  tick_children(tab, "Tancred", ["Edmund", "Norbert"])
  expect standings(tab) == [untested, untested, untested, untested]
  expect red_remarks(tab) == []
}

test "a second child with one elder sibling agrees" {
  tab = open_tab(ashholt)
  tick_children(tab, "Tancred", ["Petra", "Edmund", "Norbert"])
  expect standing_of(tab, "Edmund was a second child.") == agrees
  expect standing_of(tab, "Petra was Norbert’s elder sister.") == agrees
}

test "a second child with two elder siblings disagrees" {
  tab = open_tab(ashholt)
  tick_children(tab, "Tancred", ["Petra", "Norbert", "Edmund"])
  expect standing_of(tab, "Edmund was a second child.") == disagrees
  expect red_remarks(tab) == ["Edmund was a second child."]
}

test "too few elder siblings disagrees only once everyone has a parent" {
  tab = open_tab(ashholt)
  tick_children(tab, "Ulric", ["Tancred", "Alaric"])
  tick_children(tab, "Tancred", ["Edmund", "Petra", "Norbert"])
  expect tab.is_visible("1 royal still needs a parent.")
  expect standing_of(tab, "Edmund was a second child.") == untested
  tick_children(tab, "Edmund", ["Jasper"])
  expect standing_of(tab, "Edmund was a second child.") == disagrees
  tab.click("Undo")
  expect standing_of(tab, "Edmund was a second child.") == untested
}

test "three children of four don't say who was second, or who was youngest" {
  tab = open_tab(rosemont)
  tick_children(tab, "Hugh", ["Fulk", "Wilma", "Berthe"])
  expect standing_of(tab, "Fulk was a second child.") == untested
  expect standing_of(tab, "Berthe was the youngest of four children.") == untested
}

test "a firstborn with an elder sibling disagrees" {
  tab = open_tab(rosemont)
  tick_children(tab, "Alaric", ["Isolde", "Norbert"])
  expect standing_of(tab, "Norbert was a firstborn child.") == disagrees
}

test "a second child agrees once the missing sibling is dragged to the front" {
  tab = open_tab(elderwick)
  tick_children(tab, "Edmund", ["Dagmar", "Rowena"])
  expect standing_of(tab, "Dagmar was a second child.") == untested
  tick_children(tab, "Edmund", ["Milo"])
  tab.drag("Move Milo", "Move Dagmar")
  expect siblings(tab) == ["Milo", "Dagmar", "Rowena"]
  expect standing_of(tab, "Dagmar was a second child.") == agrees
}

// Expects this remark to be the only red mark on the page, and the line to be why.
fn expect_only_red(tab: BrowserTab, remark: Str) {
  expect red_remarks(tab) == [remark] and tab.count(css(".disagrees")) == 1
  expect standing_of(tab, remark) == line_disagrees
  expect tab.attribute(css(".gossip [data-standing=disagrees]"), "data-tip") == line_disagrees
}

fn is_anything_red(tab: BrowserTab) -> Bool { tab.count(css(".disagrees")) > 0 }

test "an elder sister behind her brother turns the remark red, through a hint, Undo and a reload" {
  tab = open_tab(swanfell)
  put_behind(tab, "Hilda", "Ivo")
  expect_only_red(tab, hilda_was_elder)
  expect tab.count(css(".lineup .seal")) == 0
  expect ask(tab) == ["You’ve put Hilda in the wrong place in the line."]
  tab.click("Do it for me")
  expect standing_of(tab, hilda_was_elder) == untested
  tab.click("Undo")
  expect_only_red(tab, hilda_was_elder)
  tab.reload()
  expect_only_red(tab, hilda_was_elder)
  put_behind(tab, "Hilda", "Leofric")
  expect standing_of(tab, hilda_was_elder) == untested
}

test "if the tree and the line both disagree, the mark names the tree" {
  tab = open_tab(swanfell)
  put_behind(tab, "Hilda", "Ivo")
  tick_children(tab, "Leofric", ["Ivo", "Hilda"])
  expect red_remarks(tab) == [hilda_was_elder] and standing_of(tab, hilda_was_elder) == disagrees
  take_out(tab, "Hilda")
  expect not line_of(tab).has("Hilda")
  expect red_remarks(tab) == [hilda_was_elder] and standing_of(tab, hilda_was_elder) == disagrees
  expect ask(tab) == ["Your ticks are right, but Leofric’s children are out of order."]
}

test "a grandmother's wrong place is red only once she's behind her grandchild" {
  tab = open_tab("/?level=page&dynasty=7")
  put_behind(tab, "Sybil", "Leofric")
  expect not is_anything_red(tab)
  expect ask(tab) == ["You’ve put Sybil in the wrong place in the line."]
  put_behind(tab, "Sybil", "Joan")
  expect_only_red(tab, "Sybil was Joan’s grandmother.")
}

test "a remark that names the grandson first still puts him behind" {
  set_time_limit(120s)
  tab = open_tab("/?level=chancellor&dynasty=4")
  put_behind(tab, "Ursula", "Yorick")
  expect_only_red(tab, "Yorick was Ursula’s grandson.")
  put_behind(tab, "Ursula", "Berthe")
  expect not is_anything_red(tab)
}

test "a descendant ahead of his forebear turns the remark red, whether or not his place is" {
  set_time_limit(120s)
  tab = open_tab("/?level=chancellor&dynasty=17")
  descended = "Norbert was descended from Isolde."
  put_behind(tab, "Norbert", "Conrad")
  expect_only_red(tab, descended)
  put_behind(tab, "Norbert", "Odile")
  expect red_remarks(tab) == [descended] and red_places(tab) == ["Norbert"]
  put_behind(tab, "Norbert", "Isolde")
  expect not is_anything_red(tab)
}

test "a remark about two of the uncrowned waits until both are in the line" {
  tab = open_tab("/?level=squire&dynasty=11")
  put_behind(tab, "Hugh", line_of(tab).last() else panic("the founder is always in the line"))
  expect not is_anything_red(tab)
  put_behind(tab, "Yvaine", "Perkin")
  expect_only_red(tab, "Hugh was Yvaine’s elder brother.")
  expect ask(tab) == ["You’ve put Hugh in the wrong place in the line."]
  tab.click("Do it for me")
  expect not is_anything_red(tab) and line_of(tab).has("Yvaine")
}

test "an aunt may stand on either side of her nephew" {
  tab = open_tab(ashholt)
  put_behind(tab, "Petra", "Jasper")
  expect not is_anything_red(tab) and standing_of(tab, "Petra was Jasper’s aunt.") == untested
  put_behind(tab, "Petra", "Norbert")
  expect_only_red(tab, "Petra was Norbert’s elder sister.")
}

test "the mark follows a move in another tab" {
  (tab, other) = (open_tab(swanfell), open_tab(swanfell))
  put_behind(other, "Hilda", "Ivo")
  expect_only_red(tab, hilda_was_elder)
  take_out(other, "Hilda")
  expect standing_of(tab, hilda_was_elder) == untested
}

test "the true tree's remarks are green despite the line, before it's proclaimed and after" {
  tab = open_tab(swanfell)
  tick_answer(tab)
  put_behind(tab, "Hilda", "Ivo")
  expect standings(tab) == [agrees, agrees, agrees, agrees]
  tab.click("Proclaim this tree")
  expect standings(tab) == [agrees, agrees, agrees, agrees]
  tab.reload()
  expect standings(tab) == [agrees, agrees, agrees, agrees]
}

test "a finished tree that bears a remark out makes it green, whatever the line has" {
  tab = open_tab(swanfell)
  put_behind(tab, "Hilda", "Ivo")
  tick_answer(tab)
  expect standings(tab) == [agrees, agrees, agrees, agrees]
  expect red_places(tab) == ["Hilda"] and tab.count(css(".disagrees")) == 1
  expect ask(tab) == ["You’ve put Hilda in the wrong place in the line."]
  tick(tab, [("Cecily", "Ivo")])
  expect red_remarks(tab) == [hilda_was_elder]
  expect standing_of(tab, hilda_was_elder) == line_disagrees
  tab.click("Undo")
  expect standing_of(tab, hilda_was_elder) == agrees
}

test "a finished tree alone marks the remarks, even if it's the wrong one" {
  tab = open_tab("/?level=page&dynasty=7")
  tick(tab, [("Sybil", "Ursula"), ("Leofric", "Sybil"), ("Thora", "Sybil"), ("Joan", "Leofric")])
  put_behind(tab, "Sybil", "Joan")
  expect standing_of(tab, "Sybil was Joan’s grandmother.") == agrees
  expect standing_of(tab, "Leofric was Thora’s nephew.") == disagrees
  expect red_places(tab) == ["Sybil"]
}

fn mark_of(remark: Str) -> Text { in_row(remark, css(".seal")) }

fn opened_words(tab: BrowserTab) -> List<Text> { tab.texts(css(".objection")) }

test "on a phone, a tap on a red remark's mark says whether the line or the tree is at fault" {
  tab = open_phone(swanfell)
  put_behind(tab, "Hilda", "Ivo")
  tick_children(tab, "Wystan", ["Fulk", "Joan"])
  saved = tab.stored(:local, "squire-1")
  for (remark, words) in [
    (hilda_was_elder, line_disagrees),
    ("Joan was Fulk’s elder sister.", disagrees),
  ] {
    tab.tap(mark_of(remark))
    expect opened_words(tab) == [words]
    box = tab.bounding_box(css(".objection"))
    expect 0.0 <= box.x <= 390.0 - box.width and 0.0 <= box.y <= 800.0 - box.height
    expect not tab.overflows_horizontally(css("html"))
  }

  expect tab.stored(:local, "squire-1") == saved
}

// What the page tests share. They play the House of Swanfell, whose answer was worked out by hand
// from its chronicle and its gossip.
//
//             Wystan
//       ┌───────┼───────┐
//      Joan  Leofric   Fulk
//            ┌──┴──┐
//          Hilda  Ivo
//                  │
//                Cecily

import test_tabs { BrowserTab, becomes_true, css, open_blank_tab, open_tab }

pub const swanfell = "/?level=squire&dynasty=1"
pub const ashholt = "/?level=squire&dynasty=4"
pub const searching = "The archivist is searching the rolls…"
pub const first_hint = "You can work out Joan’s parent from just the chronicle."

pub fn open_phone(address: Str) -> BrowserTab {
  tab = open_blank_tab()
  tab.add_touch_screen()
  tab.resize(390, 800)
  tab.visit(address)
  tab
}

pub fn square(child: Str, parent: Str) -> Text { "{child}, child of {parent}" }

// Each pair is a child and their parent.
pub fn tick(tab: BrowserTab, links: [(Str, Str)]) {
  for (child, parent) in links { tab.click(square(child, parent)) }
}

// The children are listed eldest first.
pub fn tick_children(tab: BrowserTab, parent: Str, children: [Str]) {
  for child in children { tick(tab, [(child, parent)]) }
}

// Returns what's saved for the House of Swanfell after these ticks, in some other browser.
pub fn saved_after(links: [(Str, Str)]) -> Text? {
  other = open_tab(swanfell, browser: "other")
  tick(other, links)
  other.stored(:local, "squire-1")
}

pub fn siblings(tab: BrowserTab) -> List<Text> { tab.texts(css(".sibling")) }

pub fn red_remarks(tab: BrowserTab) -> List<Text> { tab.texts(css(".gossip .disagrees p")) }

// Returns the monarchs whose reigns have this mark, such as "agrees" or "untested".
pub fn reigns_marked(tab: BrowserTab, mark: Str) -> List<Text> {
  tab.texts(css(".monarch:has([data-standing={mark}]) b"))
}

// Chooses a red reign or a red place, and returns what it says.
pub fn objection_to(tab: BrowserTab, name: Str, within: Str) -> List<Text> {
  tab.click(css("{within} .objected", showing: name))
  said = tab.texts(css(".objection :is(h3, p)"))
  tab.press("escape")
  said
}

// Returns the squares that have this class, such as "chosen" or "crossed", row by row.
pub fn marked(tab: BrowserTab, state: Str) -> List<Text> {
  var found = List<Text>()
  for child in tab.texts(css(".grid tbody th")) {
    for parent in tab.texts(css(".grid thead th")) {
      label = square(child, parent)
      if tab.count(css(".square.{state}[aria-label='{label}']")) == 1 { found.push(label) }
    }
  }

  found
}

// Holds a key down until it has repeated so many times.
pub fn hold(tab: BrowserTab, key: Str, repeats: Int) {
  tab.key_down(key)
  for _ in 0..repeats { tab.key_repeat(key) }
  tab.key_up(key)
}

// Moves a sibling one place toward the eldest, by the keys.
pub fn make_older(tab: BrowserTab, name: Str) {
  tab.press_in("Move {name}", "space")
  tab.press("left")
  tab.press("space")
}

pub fn line_of(tab: BrowserTab) -> List<Text> { tab.texts(css(".lineup .tag:not(.waiting)")) }

pub fn who_waits(tab: BrowserTab) -> List<Text> { tab.texts(css(".lineup .waiting")) }

pub fn red_places(tab: BrowserTab) -> List<Text> { tab.texts(css(".lineup .disagrees")) }

pub fn handle_of(name: Str) -> Text { "Move {name}’s place" }

// Puts an uncrowned royal straight behind someone in the line, by the keys.
pub fn put_behind(tab: BrowserTab, name: Str, ahead: Str) {
  row = line_of(tab) + ["Waiting"] + who_waits(tab)
  from = row.find(name) else panic("{name} isn't of this house")
  to = (row.filter(other => other != name).find(ahead) else panic("{ahead} isn't in the line")) + 1
  tab.press_in(handle_of(name), "space")
  for _ in 0..(to - from).abs() {
    tab.press(if to < from { "left" } else { "right" })
  }

  tab.press("space")
}

// Moves someone in the line to just past "Waiting", by the keys.
pub fn take_out(tab: BrowserTab, name: Str) { put_behind(tab, name, "Waiting") }

// Ticks the answer's parents, with siblings in their right order.
pub fn tick_answer(tab: BrowserTab) {
  tick(tab, [("Joan", "Wystan"), ("Leofric", "Wystan"), ("Fulk", "Wystan")])
  tick(tab, [("Hilda", "Leofric"), ("Ivo", "Leofric"), ("Cecily", "Ivo")])
}

pub fn numbers_in(text: Str) -> List<F64> {
  runs = text.bytes.chunks_by(byte => byte is '0'..='9' | '.')
  runs.filter_map(run => run.utf8_lossy().to_float())
}

// Returns where a piece of the tree's picture has been moved to.
pub fn place_of(tab: BrowserTab, selector: Str) -> (F64, F64) {
  style = tab.attribute(css(".tapestry {selector}"), "style") else panic("{selector} has no style")
  numbers = numbers_in(style.cut_text("translate:").1 else panic("{selector} hasn't been moved"))
  (numbers[0], numbers[1])
}

pub fn spot_of(tab: BrowserTab, name: Str) -> (F64, F64) { place_of(tab, "[data-name={name}]") }

pub fn herald_says(tab: BrowserTab) -> List<Text> { tab.texts(css(".herald .message > *")) }

pub fn herald_offers(tab: BrowserTab) -> List<Text> { tab.texts(css(".herald button")) }

// Waits for the search to end, and returns what the hint says.
pub fn wait_for_hint(tab: BrowserTab) -> List<Text> {
  expect becomes_true(30s, () => not tab.is_visible(searching))
  said = herald_says(tab)
  expect tab.is_visible("Do it for me") == (said != ["There’s nothing left to mend."])
  said
}

pub fn ask(tab: BrowserTab) -> List<Text> {
  tab.click("Hint")
  wait_for_hint(tab)
}

pub fn wearer(tab: BrowserTab) -> Text? { tab.attribute(css("[data-wearer]"), "data-wearer") }

pub fn solve(tab: BrowserTab) {
  tick_answer(tab)
  tab.click("Proclaim this tree")
  tab.click("Skip")
}

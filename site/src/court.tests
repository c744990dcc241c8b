// What the page tests share. They play the House of Swanfell, whose answer was worked out by hand
// from its chronicle and its gossip.
//
//             Wystan
//       ┌───────┼───────┐
//      Joan  Leofric   Fulk
//            ┌──┴──┐
//          Hilda  Ivo
//                  │
//                Cecily

import test_tabs { BrowserTab, css }

pub const swanfell = "/?level=squire&dynasty=1"

pub fn square(child: Str, parent: Str) -> Text { "{child}, child of {parent}" }

// Each pair is a child and their parent.
pub fn tick(tab: BrowserTab, links: [(Str, Str)]) {
  for (child, parent) in links { tab.click(square(child, parent)) }
}

// Returns the squares that have this mark, such as "chosen" or "crossed", row by row.
pub fn marked(tab: BrowserTab, mark: Str) -> List<Text> {
  var found = List<Text>()
  for child in tab.texts(css(".grid tbody th")) {
    for parent in tab.texts(css(".grid thead th")) {
      label = square(child, parent)
      if tab.count(css(".square.{mark}[aria-label='{label}']")) == 1 { found.push(label) }
    }
  }

  found
}

// Moves a sibling one place toward the eldest, by the keys.
pub fn make_older(tab: BrowserTab, name: Str) {
  tab.press_in("Move {name}", "space")
  tab.press("left")
  tab.press("space")
}

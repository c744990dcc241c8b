// Measures the names, the labels and the lines of a tree, as Chromium draws them.
import test_tabs { BoundingBox, BrowserTab, css, open_tab }
import ../court { numbers_in, tick_children }
import ../layout

with test_tabs

// Nothing glides in this tab, so it can be measured at once.
fn open_still(address: Str) -> BrowserTab {
  tab = open_tab(address)
  tab.set_reduced_motion(true)
  tab.resize(1366, 768)
  tab
}

// Returns a box round each straight stretch of line, in the <svg> that `picture` selects.
fn lines_in(tab: BrowserTab, picture: Str) -> List<BoundingBox> {
  frame = tab.bounding_box(css(picture))
  zoom = min(frame.width / layout.width, frame.height / layout.height)
  left = frame.x + (frame.width - layout.width * zoom) / 2.0
  top = frame.y + (frame.height - layout.height * zoom) / 2.0
  stroke = 2.5

  var found = List<BoundingBox>()
  for at in 1..=tab.count(css("{picture} > .descent")) {
    path = tab.attribute(css("{picture} > .descent:nth-of-type({at})"), "d")
      else panic("a line has a path")
    [from_x, from_y, bend, to_x, to_y] = numbers_in(path) else panic("a line has one bend")
    for (x, y, across, down) in [
      (from_x, from_y, 0.0, bend - from_y),
      (min(from_x, to_x), bend, (to_x - from_x).abs(), 0.0),
      (to_x, bend, 0.0, to_y - bend),
    ] {
      expect down >= 0.0
      found.push(BoundingBox {
        x: left + (x - stroke / 2.0) * zoom,
        y: top + (y - stroke / 2.0) * zoom,
        width: (across + stroke) * zoom,
        height: (down + stroke) * zoom,
      })
    }
  }

  found
}

// Returns the words of each match that a line runs through.
fn crossed(tab: BrowserTab, picture: Str, selector: Str) -> List<Text> {
  target = css("{picture} {selector}")
  (lines, words) = (lines_in(tab, picture), tab.texts(target))
  var found = List<Text>()
  for at, box in tab.bounding_boxes(target) {
    if lines.any(line => line.overlaps(box)) { found.push(words[at]) }
  }

  found
}

fn label_of(tab: BrowserTab, name: Str) -> Text {
  tab.texts(css("[data-name={name}] .note")).join(" ").replace("- ", "-")
}

test "Viola's ten relatives have labels that are large enough to read, and that no line crosses" {
  set_time_limit(120s)
  tab = open_still("/?level=chancellor&dynasty=2")
  tick_children(tab, "Conrad", ["Maud", "Freya", "Perkin"])
  tick_children(tab, "Freya", ["Sybil", "Hugh"])
  tick_children(tab, "Perkin", ["Roland"])
  tick_children(tab, "Roland", ["Aldith", "Isolde"])
  tick_children(tab, "Aldith", ["Norbert", "Viola"])
  tab.click("Viola’s relatives")
  for (name, label) in [
    ("Conrad", "great-great-grandfather"),
    ("Maud", "great-great-aunt"),
    ("Freya", "great-great-aunt"),
    ("Perkin", "great-grandfather"),
    ("Sybil", "first cousin twice removed"),
    ("Hugh", "first cousin twice removed"),
    ("Roland", "grandfather"),
    ("Aldith", "mother"),
    ("Isolde", "aunt"),
    ("Norbert", "brother"),
  ] {
    expect label_of(tab, name) == label
  }

  expect crossed(tab, ".tapestry", ".note") == [] and crossed(tab, ".tapestry", ".name") == []
  expect tab.bounding_boxes(css(".note")).all(box => box.height >= 12.0)
}

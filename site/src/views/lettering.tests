// Measures the names, the labels and the lines of a tree, as Chromium draws them.
import json
import random
import test_tabs { BoundingBox, BrowserTab, css, open_tab }
import ../attempt { Attempt }
import ../court { numbers_in, tick_children }
import ../layout
import ../rules/sheet { Sheet }
import ../words/cast { Cast }

with test_tabs

// Nothing glides in this tab, so it can be measured at once.
fn open_still(address: Str) -> BrowserTab {
  tab = open_tab(address)
  tab.set_reduced_motion(true)
  tab.resize(1366, 768)
  tab
}

// Returns a box round each straight stretch of line, in the <svg> that `picture` selects.
fn lines_in(tab: BrowserTab, picture: Str) -> List<BoundingBox> {
  frame = tab.bounding_box(css(picture))
  zoom = min(frame.width / layout.width, frame.height / layout.height)
  left = frame.x + (frame.width - layout.width * zoom) / 2.0
  top = frame.y + (frame.height - layout.height * zoom) / 2.0
  stroke = 2.5

  var found = List<BoundingBox>()
  for at in 1..=tab.count(css("{picture} > .descent")) {
    path = tab.attribute(css("{picture} > .descent:nth-of-type({at})"), "d")
      else panic("a line has a path")
    [from_x, from_y, bend, to_x, to_y] = numbers_in(path) else panic("a line has one bend")
    for (x, y, across, down) in [
      (from_x, from_y, 0.0, bend - from_y),
      (min(from_x, to_x), bend, (to_x - from_x).abs(), 0.0),
      (to_x, bend, 0.0, to_y - bend),
    ] {
      expect down >= 0.0
      found.push(BoundingBox {
        x: left + (x - stroke / 2.0) * zoom,
        y: top + (y - stroke / 2.0) * zoom,
        width: (across + stroke) * zoom,
        height: (down + stroke) * zoom,
      })
    }
  }

  threads = css("{picture} .loose")
  if tab.count(threads) > 0 { found.append(tab.bounding_boxes(threads)) }
  found
}

// Returns the words of each match that a line runs through.
fn crossed(tab: BrowserTab, picture: Str, selector: Str) -> List<Text> {
  target = css("{picture} {selector}")
  (lines, words) = (lines_in(tab, picture), tab.texts(target))
  var found = List<Text>()
  for at, box in tab.bounding_boxes(target) {
    if lines.any(line => line.overlaps(box)) { found.push(words[at]) }
  }

  found
}

// Large labels mustn't run into each other, into a face or out of the picture.
fn check_room(tab: BrowserTab) {
  frame = tab.bounding_box(css(".tapestry"))
  faces = tab.bounding_boxes(css(".tapestry .halo"))
  target = css(".tapestry :is(.name, .note)")
  words = tab.texts(target)

  // Each person's words begin with their name, and only names have capitals.
  var earlier = List<BoundingBox>(), own = List<BoundingBox>()
  for at, box in tab.bounding_boxes(target) {
    if words[at][0] is 'A'..='Z' {
      earlier.append(replace(edit own, []))
    } else {
      expect not faces.any(face => face.overlaps(box))
      expect frame.x <= box.x <= frame.x + frame.width - box.width

      // Chromium rounds the height of a line to whole pixels.
      expect box.y + box.height <= frame.y + frame.height + 1.0
    }

    expect not earlier.any(other => other.overlaps(box))
    own.push(box)
  }
}

fn label_of(tab: BrowserTab, name: Str) -> Text {
  tab.texts(css("[data-name={name}] .note")).join(" ").replace("- ", "-")
}

test "Viola's ten relatives have labels that are large enough to read, and that no line crosses" {
  set_time_limit(120s)
  tab = open_still("/?level=chancellor&dynasty=2")
  tick_children(tab, "Conrad", ["Maud", "Freya", "Perkin"])
  tick_children(tab, "Freya", ["Sybil", "Hugh"])
  tick_children(tab, "Perkin", ["Roland"])
  tick_children(tab, "Roland", ["Aldith", "Isolde"])
  tick_children(tab, "Aldith", ["Norbert", "Viola"])
  tab.click("Viola’s relatives")
  for (name, label) in [
    ("Conrad", "great-great-grandfather"),
    ("Maud", "great-great-aunt"),
    ("Freya", "great-great-aunt"),
    ("Perkin", "great-grandfather"),
    ("Sybil", "first cousin twice removed"),
    ("Hugh", "first cousin twice removed"),
    ("Roland", "grandfather"),
    ("Aldith", "mother"),
    ("Isolde", "aunt"),
    ("Norbert", "brother"),
  ] {
    expect label_of(tab, name) == label
  }

  expect crossed(tab, ".tapestry", ".note") == [] and crossed(tab, ".tapestry", ".name") == []
  expect tab.bounding_boxes(css(".note")).all(box => box.height >= 12.0)
  check_room(tab)
}

// Each number is the parent of the next person after the founder, or themselves if they have none.
fn sheet_from_parents(parents: [Int]) -> Sheet {
  var sheet = Sheet(parents.size + 1)
  for at, parent in parents { _ = sheet.link(at + 1, parent) }
  sheet
}

test "in a tree of any shape, whoever is chosen, nothing crosses a name or a label" {
  set_time_limit(300s)
  var sheets: List<Sheet> = [
    sheet_from_parents([0, 1, 2, 3, 4, 5, 6, 7, 8, 9]),   // The tallest
    sheet_from_parents([0, 0, 0, 0, 0, 0, 0, 0, 0, 0]),   // The widest
    sheet_from_parents([0, 1, 2, 3, 4, 0, 6, 7, 8, 9]),   // The most distant cousins
    sheet_from_parents([0, 1, 2, 3, 5, 5, 7, 7, 9, 10]),  // Loose branches and a bench
  ]

  var rng = random.new(1)
  for _ in 0..6 {
    sheets.push(sheet_from_parents(List.filled_by(10, at => rng.below(at + 2))))
  }

  tab = open_still("/?level=chancellor&dynasty=2")
  for sheet in sheets {
    tab.store(:local, "chancellor-2", json.encode(Attempt { sheet }))
    expect tab.count(css(".descent")) == sheet.parents.count(parent => parent is not none)
    for royal in Cast(:chancellor, 2).royals {
      tab.click("{royal.name}’s relatives")
      expect crossed(tab, ".tapestry", ":is(.name, .note)") == []
      check_room(tab)
    }
  }
}

test "no line crosses a label in the help's sample family" {
  tab = open_still("/?level=page&dynasty=1")
  tab.click("How to play")
  expect crossed(tab, "figure svg", ".note") == []
}

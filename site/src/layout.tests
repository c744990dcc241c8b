import ./rules/samples { ada, bert, cora, fay, hal, sheet_from_links, true_sheet }

type Member = Int where 0 <= it < 11

fn check_layout(sheet: Sheet) {
  spots = Layout(sheet, sheet.people()).spots
  for person, spot in spots {
    // A face has a radius of 30, and the name under it ends 50 below its middle.
    (side, above, below) = (40.0 * spot.scale, 30.0 * spot.scale, 50.0 * spot.scale)
    expect side <= spot.x <= width - side and above <= spot.y <= height - below
    for other in spots[..person] {
      is_beside = (spot.x - other.x).abs() >= side + 40.0 * other.scale
      expect is_beside
        or spot.y + below <= other.y - 30.0 * other.scale
        or other.y + 50.0 * other.scale <= spot.y - above
    }

    children = sheet.children(person).map(child => spots[child])
    expect children.all(child => child.y > spot.y)
    for at in 1..children.size { expect children[at - 1].x < children[at].x }
  }
}

test "everyone is in the picture and apart, below their parent and right of their elders" (
  links: List<(Member, Member)>,
) {
  var sheet = Sheet(11)
  for (child, parent) in links { _ = sheet.link(child, parent) }
  check_layout(sheet)
}

test "that holds for the widest and the tallest trees" {
  var brood = Sheet(11), chain = Sheet(11)
  for child in 1..11 {
    expect brood.link(child, 0) and chain.link(child, child - 1)
    check_layout(brood)
    check_layout(chain)
  }
}

test "a parent is midway between their eldest and youngest" {
  spots = Layout(true_sheet(), true_sheet().people()).spots
  expect (spots[ada].x - (spots[bert].x + spots[hal].x) / 2.0).abs() < 0.001
}

test "only those with no relatives wait on the bench" {
  sheet = sheet_from_links([(cora, bert), (fay, ada)])
  expect Layout(sheet, sheet.people()).bench == [3, 4, 6, 7]
}

import ./model
import ./samples { ada, bert, cora, dan, edda, fay, gil, hal, family, sheet_from_links, true_sheet }

test "a finished sheet reads as its tree" {
  expect true_sheet().unplaced() == []
  expect true_sheet().branch(ada) == family()
}

test "a branch can be built before it's joined to the founder" {
  sheet = sheet_from_links([(dan, cora), (cora, bert)])
  expect sheet.head_of(dan) == bert
  expect sheet.branch(bert).map(seat => seat.person) == [bert, cora, dan]
  expect sheet.unplaced() == [bert, edda, fay, gil, hal]
}

test "a loop is refused, and so is a parent for the founder" {
  var sheet = true_sheet()
  expect not sheet.link(bert, dan) and not sheet.link(bert, bert) and not sheet.link(ada, hal)
  expect sheet == true_sheet()
}

test "a child who moves is the youngest of their new family, and keeps their own children" {
  var sheet = true_sheet()
  expect sheet.link(bert, fay)
  expect sheet.children(fay) == [gil, bert] and sheet.children(ada) == [fay, hal]
  expect sheet.children(bert) == [cora, edda]
}

test "a parent is never both chosen and ruled out" {
  var sheet = sheet_from_links([(bert, ada)])
  sheet.toggle_ruled_out(Link { child: bert, parent: ada })
  expect sheet.parents[bert] is none and sheet.ruled_out == [Link { child: bert, parent: ada }]
  expect sheet.link(bert, ada)
  expect sheet.ruled_out == []
}

test "a sheet is blank again once its ticks are rubbed out" {
  var sheet = sheet_from_links([(bert, ada), (fay, ada)])
  sheet.unlink(bert)
  expect not sheet.is_blank()
  sheet.unlink(fay)
  expect sheet.is_blank() and sheet != Sheet(8)
}

test "a saved sheet that has a loop isn't read" {
  saved = `{"parents":[null,2,1],"generations":[0,1,2],"births":[0,0,0],"ruled_out":[]}`
  expect json.try_decode<Sheet>(saved) is none
  expect json.try_decode<Sheet>(json.encode(true_sheet())) == true_sheet()
}

test "siblings who were saved with the same birth rank still have one order" {
  saved = `{"parents":[null,0,0,0],"generations":[0,1,1,1],"births":[0,7,7,-1],"ruled_out":[]}`
  var sheet = json.decode<Sheet>(saved)
  expect sheet.children(ada) == [3, 1, 2]
  expect sheet.link(3, ada)
  expect sheet.children(ada) == [1, 2, 3]
}

type Member = Int where 0 <= it < 8
type Step = link(Member, Member) | unlink(Member) | reverse_children(Member)

test "after any steps, the sheet and its tree match plain lists of children" (steps: List<Step>) {
  var sheet = true_sheet()
  var plain = model.from_tree(family())
  for step in steps {
    match step {
      :link(child, parent) => {
        is_allowed = child != ada and child != parent and not plain.ancestors(parent).has(child)
        expect sheet.link(child, parent) == is_allowed
        if not is_allowed { continue }
        for edit brood in plain.children { brood.retain(other => other != child) }
        plain.children[parent].push(child)
      }
      :unlink(child) => {
        sheet.unlink(child)
        for edit brood in plain.children { brood.retain(other => other != child) }
      }
      :reverse_children(parent) => {
        sheet.rank(sheet.children(parent).reversed())
        plain.children[parent].reverse()
      }
    }

    expect sheet.people().map(person => sheet.children(person)) == plain.children
    if sheet.unplaced().is_empty() { expect model.from_tree(sheet.branch(ada)) == plain }
  }
}

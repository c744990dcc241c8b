import json
import ./samples { ada, bert, cora, dan, edda, fay, gil, hal, history, true_sheet }

test "the line starts with the monarchs, and the uncrowned wait" {
  line = line_on(Sheet(8), history())
  expect line == [ada, cora, dan, edda, gil] and waiting(line, history()) == [bert, fay, hal]
}

test "a sheet whose line has been emptied again is blank" {
  var sheet = Sheet(8)
  put_in_line(edit sheet, history(), hal, 5)
  expect line_on(sheet, history()) == [ada, cora, dan, edda, gil, hal]
  take_out_of_line(edit sheet, history(), hal)
  expect sheet == Sheet(8)
}

test "a saved line that can't be this puzzle's gives way to the monarchs" {
  var sheet = Sheet(8)
  lines: List<List<Person>> = [
    [bert, ada, cora, dan, edda, gil],
    [ada, dan, cora, edda, gil],
    [ada, cora, dan, gil],
    [ada, bert, bert, cora, dan, edda, gil],
    [ada, cora, dan, edda, gil, 8],
    [ada, cora, dan, edda, gil, -1],
  ]
  for line in lines {
    sheet.set_line(line)
    expect line_on(json.decode<Sheet>(json.encode(sheet)), history()) == [ada, cora, dan, edda, gil]
  }
}

type Uncrowned = Int where 0 <= it < 3
type Member = Int where 0 <= it < 8
type Step = put(Uncrowned, behind: Member) | take_out(Uncrowned) | link(Member, Member)

test "after any steps, the line matches a plain list, and it and the tree keep apart" (
  steps: List<Step>,
) {
  uncrowned = [bert, fay, hal]
  var sheet = true_sheet(), tree_alone = true_sheet()
  var plain: List<Person> = [ada, cora, dan, edda, gil]
  for step in steps {
    match step {
      :put(who, behind) => {
        if behind == uncrowned[who] or not plain.has(behind) { continue }
        plain.retain(person => person != uncrowned[who])
        at = (plain.find(behind) else panic("they're in the line")) + 1
        plain.insert(at, uncrowned[who])
        put_in_line(edit sheet, history(), uncrowned[who], at)
      }
      :take_out(who) => {
        plain.retain(person => person != uncrowned[who])
        take_out_of_line(edit sheet, history(), uncrowned[who])
      }
      :link(child, parent) => expect sheet.link(child, parent) == tree_alone.link(child, parent)
    }

    expect line_on(sheet, history()) == plain
    expect samples.family_on(sheet) == samples.family_on(tree_alone)
  }
}

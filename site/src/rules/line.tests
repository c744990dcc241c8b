import json
import random
import ./level { Level }
import ./model
import ./samples { ada, bert, cora, dan, edda, fay, gil, hal, history, true_sheet }

test "the line starts with the monarchs, and the uncrowned wait" {
  line = line_on(Sheet(8), history())
  expect line == [ada, cora, dan, edda, gil] and waiting(line, history()) == [bert, fay, hal]
}

test "a sheet whose line has been emptied again is blank" {
  var sheet = Sheet(8)
  put_in_line(edit sheet, history(), hal, 5)
  expect line_on(sheet, history()) == [ada, cora, dan, edda, gil, hal]
  take_out_of_line(edit sheet, history(), hal)
  expect sheet == Sheet(8)
}

test "a saved line that can't be this puzzle's gives way to the monarchs" {
  var sheet = Sheet(8)
  lines: List<List<Person>> = [
    [bert, ada, cora, dan, edda, gil],
    [ada, dan, cora, edda, gil],
    [ada, cora, dan, gil],
    [ada, bert, bert, cora, dan, edda, gil],
    [ada, cora, dan, edda, gil, 8],
    [ada, cora, dan, edda, gil, -1],
  ]
  for line in lines {
    sheet.set_line(line)
    expect line_on(json.decode<Sheet>(json.encode(sheet)), history()) == [ada, cora, dan, edda, gil]
  }
}

type Uncrowned = Int where 0 <= it < 3
type Member = Int where 0 <= it < 8
type Step = put(Uncrowned, behind: Member) | take_out(Uncrowned) | link(Member, Member)

test "after any steps, the line matches a plain list, and it and the tree keep apart" (
  steps: List<Step>,
) {
  uncrowned = [bert, fay, hal]
  var sheet = true_sheet(), tree_alone = true_sheet()
  var plain: List<Person> = [ada, cora, dan, edda, gil]
  for step in steps {
    match step {
      :put(who, behind) => {
        if behind == uncrowned[who] or not plain.has(behind) { continue }
        plain.retain(person => person != uncrowned[who])
        at = (plain.find(behind) else panic("they're in the line")) + 1
        plain.insert(at, uncrowned[who])
        put_in_line(edit sheet, history(), uncrowned[who], at)
      }
      :take_out(who) => {
        plain.retain(person => person != uncrowned[who])
        take_out_of_line(edit sheet, history(), uncrowned[who])
      }
      :link(child, parent) => expect sheet.link(child, parent) == tree_alone.link(child, parent)
    }

    expect line_on(sheet, history()) == plain
    expect samples.family_on(sheet) == samples.family_on(tree_alone)
  }
}

test "on any sheet, the red places and whom they name match the plain model" (
  level: Level,
  seed: u32,
) {
  var rng = random.new(seed)
  (answer, chronicle) = samples.dynasty_for(edit rng, level)
  var sheet = samples.muddle(edit rng, answer, 0.7)
  line = samples.scatter(edit rng, edit sheet, chronicle)
  (plain, monarchs) = (samples.family_on(sheet), chronicle.monarchs())
  for person in sheet.people() {
    found = clash(chronicle, sheet, line, person)
    if monarchs.has(person) or not line.has(person) {
      expect found is none
      continue
    }

    behind = line[(line.find(person) else 0) + 1..]
    outlived = behind.filter(it => monarchs.has(it) and model.rivals(chronicle, it).has(person))
    if outlived.first() is some(monarch) {
      expect found == :rival_of(monarch)
    } else if plain.reversed_with(line, person).first() is some(other) {
      (ahead, last) = if behind.has(other) { (other, person) } else { (person, other) }
      expect found == :against_tree(ahead, last)
    } else {
      expect found is none
    }
  }
}

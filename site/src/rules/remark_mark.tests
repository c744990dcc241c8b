import random
import ./gossip { Fact }
import ./level { Level }
import ./line { clash }
import ./model
import ./place { Kinship }
import ./samples { ada, bert, cora, dan, edda, fay, gil, hal, sheet_from_links, true_sheet }

fn kin(other: Person, up: Int, down: Int) -> Fact { :kin_to(other, Kinship { up, down }) }

test "a remark that says who's ahead is red once both are in the line the wrong way round" {
  cases: List<(Person, Fact, Person, Person)> = [
    (bert, kin(cora, 0, 1), bert, cora),
    (cora, kin(bert, 1, 0), bert, cora),
    (bert, kin(dan, 0, 2), bert, dan),
    (dan, kin(bert, 2, 0), bert, dan),
    (bert, kin(dan, 0, 5), bert, dan),
    (dan, kin(bert, 5, 0), bert, dan),
    (dan, :descended_from(bert), bert, dan),
    (bert, :elder_sibling_of(hal), bert, hal),
  ]
  for (subject, fact, ahead, behind) in cases {
    remark = Remark { subject, fact }
    expect mark_remark(remark, Sheet(8), [ada, behind, gil, ahead]) == :against_line
    quiet: List<List<Person>> = [[ada, ahead, gil, behind], [ada, ahead], [ada, behind], [ada]]
    for line in quiet {
      expect mark_remark(remark, Sheet(8), line) == :by_tree(:untested)
    }
  }
}

test "the line says nothing about any other kind of remark" {
  facts: List<Fact> = [
    kin(fay, 1, 1),
    kin(fay, 1, 2),
    kin(fay, 2, 1),
    kin(fay, 1, 3),
    kin(fay, 2, 2),
    :same_generation_as(fay),
    :not_descended_from(fay),
    :not_child_of(fay),
    :born(0),
    :youngest(1),
    :childless,
    :no_grandchildren,
  ]
  for fact in facts {
    for line in [[ada, bert, fay], [ada, fay, bert]] {
      expect mark_remark(Remark { subject: bert, fact }, Sheet(8), line) == :by_tree(:untested)
    }
  }
}

test "the line turns a green remark red until the tree is finished, and leaves a red one to it" {
  elder = Remark { subject: cora, fact: :elder_sibling_of(edda) }
  (right, wrong) = ([ada, cora, edda], [ada, edda, cora])
  unfinished = sheet_from_links([(cora, bert), (edda, bert)])
  expect mark_remark(elder, unfinished, right) == :by_tree(:agrees)
  expect mark_remark(elder, unfinished, wrong) == :against_line
  for line in [right, wrong] {
    expect mark_remark(elder, true_sheet(), line) == :by_tree(:agrees)
    expect mark_remark(elder, sheet_from_links([(edda, bert), (cora, bert)]), line)
      == :by_tree(:disagrees)
  }
}

test "on any sheet, the marks match the plain model, and the line only objects to a mistake" (
  level: Level,
  seed: u32,
) {
  var rng = random.new(seed)
  (answer, chronicle) = samples.dynasty_for(edit rng, level)
  var sheet = samples.muddle(edit rng, answer, 0.7)
  line = samples.scatter(edit rng, edit sheet, chronicle)
  truths = gossip.true_remarks(samples.sheet_from_model(answer).branch(ada))
  is_unfinished = sheet.parents[1..].any(parent => parent is none)
  for remark in truths {
    (mark, by_tree) = (mark_remark(remark, sheet, line), standing(remark, sheet))
    if is_unfinished and by_tree != :disagrees and model.contradicts(line, remark) {
      other = remark.fact.other() else panic("the line only objects to a remark about two people")
      expect mark == :against_line and answer.reversed_with(line, remark.subject).has(other)
    } else {
      expect mark == :by_tree(by_tree)
    }
  }
}

test "on any finished sheet, the tree alone gives the marks, and a red place shows the rest" (
  level: Level,
  seed: u32,
) {
  var rng = random.new(seed)
  (answer, chronicle) = samples.dynasty_for(edit rng, level)
  var sheet = samples.muddle(edit rng, answer, 0.7)
  for child in sheet.unplaced() { expect sheet.link(child, ada) }
  line = samples.scatter(edit rng, edit sheet, chronicle)
  has_red_place = line.any(person => clash(chronicle, sheet, line, person) is not none)
  for remark in gossip.true_remarks(samples.sheet_from_model(answer).branch(ada)) {
    is_borne_out = remark.fits(sheet.branch(ada))
    expect mark_remark(remark, sheet, line)
      == :by_tree(if is_borne_out { :agrees } else { :disagrees })
    if is_borne_out and model.contradicts(line, remark) { expect has_red_place }
  }
}

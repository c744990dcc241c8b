import random
import ../dynasty
import ../gossip { Fact }
import ../level { Level }
import ../model { Family }
import ../place { Kinship }
import ../samples {
  ada, bert, cora, dan, edda, fay, gil, hal, family_on, sheet_from_links, true_sheet,
}
import ./place_mark { clash }

fn kin(other: Person, up: Int, down: Int) -> Fact { :kin_to(other, Kinship { up, down }) }

test "no true remark is marked against a sheet that has no mistake" (level: Level, seed: u32) {
  var rng = random.new(seed)
  answer = dynasty.invent_family(edit rng, level)
  (plain, truths) = (model.from_tree(answer), gossip.true_remarks(answer))

  // The player finds the parents in any order, and keeps the siblings in their true order.
  var sheet = Sheet(level.size)
  for child in rng.sample(sheet.unplaced(), level.size - 1) {
    parent = plain.parent(child) else panic("only the founder has no parent")
    expect sheet.link(child, parent)
    sheet.rank(plain.children[parent].filter(sibling => sheet.parents[sibling] is not none))
    expect truths.filter(remark => remark_standing(remark, sheet) is :disagrees) == []
  }
}

test "once everyone has a parent, a remark agrees if it's true and disagrees if it isn't" (
  level: Level,
  seed: u32,
) {
  var rng = random.new(seed)
  remarks = gossip.true_remarks(dynasty.invent_family(edit rng, level))

  // The player's tree can have any shape, even one that no dynasty has.
  var sheet = Sheet(level.size)
  var plain = Family { children: List.filled(level.size, List<Person>()) }
  var placed: List<Person> = [tree.founder]
  for child in rng.sample(sheet.unplaced(), level.size - 1) {
    parent = placed[rng.below(placed.size)]
    expect sheet.link(child, parent)
    plain.children[parent].push(child)
    placed.push(child)
  }

  for remark in remarks {
    expected: Standing = if plain.bears_out(remark) { :agrees } else { :disagrees }
    expect remark_standing(remark, sheet) == expected
  }
}

test "a relation is tested once its two people are joined, even away from the founder" {
  aunt = Remark { subject: edda, fact: :kin_to(dan, Kinship { up: 1, down: 2 }) }
  expect remark_standing(aunt, sheet_from_links([(dan, cora), (edda, bert)])) == :untested
  expect remark_standing(aunt, sheet_from_links([(dan, cora), (edda, bert), (cora, bert)]))
    == :agrees
  expect remark_standing(aunt, sheet_from_links([(dan, edda)])) == :disagrees
}

test "on any sheet, a remark about two people is marked as the plain model says once they're joined" (
  seed: u32,
) {
  var rng = random.new(seed)
  remarks = gossip.true_remarks(dynasty.invent_family(edit rng, :squire))
  var sheet = Sheet(Level.squire.size)
  for _ in 0..rng.below(12) { _ = sheet.link(rng.below(7), rng.below(7)) }

  plain = family_on(sheet)
  heads = sheet.people().map(person => plain.ancestors(person).last() else person)
  for remark in remarks {
    other = remark.fact.other() else continue
    expected: Standing = if heads[other] != heads[remark.subject] {
      :untested
    } else if plain.bears_out(remark) {
      :agrees
    } else {
      :disagrees
    }

    expect remark_standing(remark, sheet) == expected
  }
}

test "a birth rank is tested once there are enough elder siblings" {
  third = Remark { subject: hal, fact: :born(2) }
  expect remark_standing(third, sheet_from_links([])) == :untested
  expect remark_standing(third, sheet_from_links([(bert, ada), (hal, ada)])) == :untested
  expect remark_standing(third, sheet_from_links([(bert, ada), (hal, ada), (fay, ada)]))
    == :untested
  expect remark_standing(third, sheet_from_links([(bert, ada), (fay, ada), (hal, ada)])) == :agrees
  expect remark_standing(third, sheet_from_links([(bert, ada), (fay, ada), (dan, ada), (hal, ada)]))
    == :disagrees
}

test "on any sheet, a birth rank is marked by the count of elder siblings" {
  // Each of four people takes any parent or none. The highest number is ticked first.
  var sheet = Sheet(5)
  for child in reverse 1..5 {
    parent = each(0..5)
    if parent != child { _ = sheet.link(child, parent) }
  }

  is_finished = sheet.parents[1..].all(parent => parent is not none)
  for subject, parent in sheet.parents {
    elders = sheet.parents[subject + 1..].count(other => other == parent)
    for stated in 0..4 {
      expected: Standing = if parent is none {
        :untested
      } else if elders == stated {
        :agrees
      } else if elders > stated or is_finished {
        :disagrees
      } else {
        :untested
      }

      expect remark_standing(Remark { subject, fact: :born(stated) }, sheet) == expected
    }
  }
}

test "being the youngest is tested once there are enough siblings" {
  last = Remark { subject: hal, fact: :youngest(2) }
  expect remark_standing(last, sheet_from_links([])) == :untested
  expect remark_standing(last, sheet_from_links([(hal, ada), (bert, ada)])) == :untested
  expect remark_standing(last, sheet_from_links([(bert, ada), (hal, ada), (fay, ada)]))
    == :disagrees
  expect remark_standing(last, sheet_from_links([(bert, ada), (fay, ada), (hal, ada)])) == :agrees
}

test "having no children is tested once someone has a parent or a child" {
  childless = Remark { subject: dan, fact: :childless }
  expect remark_standing(childless, sheet_from_links([])) == :untested
  expect remark_standing(childless, sheet_from_links([(dan, cora)])) == :agrees
  expect remark_standing(childless, sheet_from_links([(cora, dan)])) == :disagrees
}

test "having no grandchildren is tested of the founder too, once everyone has a parent" {
  remark = Remark { subject: ada, fact: :no_grandchildren }
  var sheet = Sheet(3)
  expect sheet.link(bert, ada)
  expect remark_standing(remark, sheet) == :untested
  expect sheet.link(cora, ada)
  expect remark_standing(remark, sheet) == :agrees
}

test "a remark that says who's ahead is red once both are in the line the wrong way round" {
  cases: List<(Person, Fact, Person, Person)> = [
    (bert, kin(cora, 0, 1), bert, cora),
    (cora, kin(bert, 1, 0), bert, cora),
    (bert, kin(dan, 0, 2), bert, dan),
    (dan, kin(bert, 2, 0), bert, dan),
    (bert, kin(dan, 0, 5), bert, dan),
    (dan, kin(bert, 5, 0), bert, dan),
    (dan, :descended_from(bert), bert, dan),
    (bert, :elder_sibling_of(hal), bert, hal),
  ]
  for (subject, fact, ahead, behind) in cases {
    remark = Remark { subject, fact }
    expect mark_remark(remark, Sheet(8), [ada, behind, gil, ahead]) == :against_line
    quiet: List<List<Person>> = [[ada, ahead, gil, behind], [ada, ahead], [ada, behind], [ada]]
    for line in quiet {
      expect mark_remark(remark, Sheet(8), line) == :by_tree(:untested)
    }
  }
}

test "the line says nothing about any other kind of remark" {
  facts: List<Fact> = [
    kin(fay, 1, 1),
    kin(fay, 1, 2),
    kin(fay, 2, 1),
    kin(fay, 1, 3),
    kin(fay, 2, 2),
    :same_generation_as(fay),
    :not_descended_from(fay),
    :not_child_of(fay),
    :born(0),
    :youngest(1),
    :childless,
    :no_grandchildren,
  ]
  for fact in facts {
    for line in [[ada, bert, fay], [ada, fay, bert]] {
      expect mark_remark(Remark { subject: bert, fact }, Sheet(8), line) == :by_tree(:untested)
    }
  }
}

test "the line turns a green remark red until the tree is finished, and leaves a red one to it" {
  elder = Remark { subject: cora, fact: :elder_sibling_of(edda) }
  (right, wrong) = ([ada, cora, edda], [ada, edda, cora])
  unfinished = sheet_from_links([(cora, bert), (edda, bert)])
  expect mark_remark(elder, unfinished, right) == :by_tree(:agrees)
  expect mark_remark(elder, unfinished, wrong) == :against_line
  for line in [right, wrong] {
    expect mark_remark(elder, true_sheet(), line) == :by_tree(:agrees)
    expect mark_remark(elder, sheet_from_links([(edda, bert), (cora, bert)]), line)
      == :by_tree(:disagrees)
  }
}

test "on any sheet, the marks match the plain model, and the line only objects to a mistake" (
  level: Level,
  seed: u32,
) {
  var rng = random.new(seed)
  (answer, chronicle) = samples.dynasty_for(edit rng, level)
  var sheet = samples.muddle(edit rng, answer, 0.7)
  line = samples.scatter(edit rng, edit sheet, chronicle)
  truths = gossip.true_remarks(samples.sheet_from_model(answer).branch(ada))
  is_unfinished = sheet.parents[1..].any(parent => parent is none)
  for remark in truths {
    (mark, by_tree) = (mark_remark(remark, sheet, line), remark_standing(remark, sheet))
    if is_unfinished and by_tree != :disagrees and model.contradicts(line, remark) {
      other = remark.fact.other() else panic("the line only objects to a remark about two people")
      expect mark == :against_line and answer.reversed_with(line, remark.subject).has(other)
    } else {
      expect mark == :by_tree(by_tree)
    }
  }
}

test "on any finished sheet, the tree alone gives the marks, and a red place shows the rest" (
  level: Level,
  seed: u32,
) {
  var rng = random.new(seed)
  (answer, chronicle) = samples.dynasty_for(edit rng, level)
  var sheet = samples.muddle(edit rng, answer, 0.7)
  for child in sheet.unplaced() { expect sheet.link(child, ada) }
  line = samples.scatter(edit rng, edit sheet, chronicle)
  has_red_place = line.any(person => clash(chronicle, sheet, line, person) is not none)
  for remark in gossip.true_remarks(samples.sheet_from_model(answer).branch(ada)) {
    is_borne_out = remark.fits(sheet.branch(ada))
    expect mark_remark(remark, sheet, line)
      == :by_tree(if is_borne_out { :agrees } else { :disagrees })
    if is_borne_out and model.contradicts(line, remark) { expect has_red_place }
  }
}

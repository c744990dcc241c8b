import ./samples { ada, bert, cora, dan, edda, fay, gil, hal, family }

// Returns everyone in the sample family that this is true of.
fn true_of(fact: Fact) -> List<Person> {
  List.filled_by(8, person => person).filter(subject => Remark { subject, fact }.fits(family()))
}

test "kinship runs from the subject to the other person" {
  expect true_of(:kin_to(dan, Kinship { up: 0, down: 2 })) == [bert]  // Grandparents
  expect true_of(:kin_to(dan, Kinship { up: 1, down: 2 })) == [edda]  // Aunts and uncles
  expect true_of(:kin_to(dan, Kinship { up: 1, down: 3 })) == [fay, hal]  // Great-aunts and uncles
  expect true_of(:kin_to(fay, Kinship { up: 2, down: 1 })) == [cora, edda]  // Nieces and nephews
  expect true_of(:kin_to(gil, Kinship { up: 2, down: 2 })) == [cora, edda]  // First cousins
}

test "an elder sibling needn't be the next one up" {
  expect true_of(:elder_sibling_of(hal)) == [bert, fay]
  expect true_of(:elder_sibling_of(gil)) == []
}

test "descent goes through any number of generations" {
  expect true_of(:descended_from(bert)) == [cora, dan, edda]
  expect true_of(:not_descended_from(bert)) == [ada, bert, fay, gil, hal]
  expect true_of(:not_child_of(bert)) == [ada, bert, dan, fay, gil, hal]
  expect true_of(:same_generation_as(gil)) == [cora, edda, gil]
}

test "an only child is both the firstborn and the youngest" {
  expect true_of(:born(0)) == [bert, cora, dan, gil]
  expect true_of(:born(1)) == [edda, fay]
  expect true_of(:youngest(0)) == [dan, gil]
  expect true_of(:youngest(1)) == [edda]
  expect true_of(:youngest(2)) == [hal]
}

test "someone with no children has no grandchildren either" {
  expect true_of(:childless) == [dan, edda, gil, hal]
  expect true_of(:no_grandchildren) == [cora, dan, edda, fay, gil, hal]
}

test "the true remarks include each person's parent and birth rank" {
  remarks = true_remarks(family())
  expect remarks.has(Remark { subject: fay, fact: :kin_to(gil, Kinship { up: 0, down: 1 }) })
  expect remarks.has(Remark { subject: hal, fact: :born(2) })
  expect not remarks.has(Remark { subject: fay, fact: :childless })
}

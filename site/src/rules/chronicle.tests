import ./samples { ada, bert, cora, dan, edda, fay, gil, hal, family, history, tree_from }

test "the crown goes through the eldest child's whole line first, and skips the dead" {
  expect history().rulers == [ada, ada, cora, dan, dan, edda, gil]
}

test "there's no heir when everyone has died" {
  expect heir(tree_from([(bert, 1)]), [bert, ada]) is none
}

test "a reign spans the deaths that happened in it" {
  expect history().reigns() == [
    Reign { monarch: ada, first: 0, last: 1 },
    Reign { monarch: cora, first: 2, last: 2 },
    Reign { monarch: dan, first: 3, last: 4 },
    Reign { monarch: edda, first: 5, last: 5 },
    Reign { monarch: gil, first: 6, last: 6 },
  ]
}

test "the roll has the monarchs, then those who died uncrowned, and then the living" {
  expect history().roll() == [ada, cora, dan, edda, gil, bert, fay, hal]
  expect history().monarchs() == [ada, cora, dan, edda, gil]
  expect history().survivors() == [gil, hal]
}

test "if nobody has died, the founder is the only monarch and everyone is living" {
  quiet = Chronicle.of(tree_from([(cora, 1), (bert, 2)]), [])
  expect quiet.reigns() == [Reign { monarch: ada, first: 0, last: 0 }]
  expect quiet.survivors() == [ada, bert, cora] and quiet.roll() == [ada, bert, cora]
}

test "the true tree has no dispute" { expect history().first_dispute(family()) is none }

test "a dispute names the living person who was passed over, and not a dead one" {
  // Fay's line has been put before Bert's, and Fay is still alive when Ada dies.
  swapped = tree_from([(fay, 1), (gil, 2), (bert, 1), (cora, 2), (dan, 3), (edda, 2), (hal, 1)])
  expect history().first_dispute(swapped) == Dispute { moment: 2, crowned: cora, claimant: fay }

  // It's now before Edda alone. Fay has died by then, and so her claim has passed to Gil.
  early = tree_from([(bert, 1), (cora, 2), (dan, 3), (fay, 2), (gil, 3), (edda, 2), (hal, 1)])
  expect history().first_dispute(early) == Dispute { moment: 5, crowned: edda, claimant: gil }
}

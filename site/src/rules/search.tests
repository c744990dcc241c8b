import ./place { Kinship }
import ./samples { ada, bert, cora, tree_from }

// Ada, Bert and Cora reign in turn, so Cora is either Bert's child or his younger sister.
fn three_reigns(gossip: List<Remark>) -> Evidence {
  Evidence { chronicle: Chronicle.of(tree_from([(bert, 1), (cora, 1)]), [ada, bert]), gossip }
}

test "the chronicle alone leaves another tree" {
  (siblings, chain) = (tree_from([(bert, 1), (cora, 1)]), tree_from([(bert, 1), (cora, 2)]))
  expect find_other_tree(three_reigns([]), siblings) == chain
  expect find_other_tree(three_reigns([]), chain) == siblings
}

test "a remark that tells the trees apart leaves none" {
  siblings = tree_from([(bert, 1), (cora, 1)])
  expect find_other_tree(three_reigns([Remark { subject: bert, fact: :childless }]), siblings)
    is none
}

test "someone who dies uncrowned could have been anywhere behind the monarch of the day" {
  known = tree_from([(bert, 1), (cora, 1)])
  gossip: List<Remark> = [Remark { subject: bert, fact: :kin_to(cora, Kinship { up: 1, down: 1 }) }]

  // If Cora dies before Ada, nothing says whether she was older or younger than Bert.
  early = Evidence { chronicle: Chronicle.of(known, [cora, ada]), gossip }
  expect find_other_tree(early, known) == tree_from([(cora, 1), (bert, 1)])

  // If she lived to see Bert crowned, she has to be the younger.
  late = Evidence { chronicle: Chronicle.of(known, [ada, cora]), gossip }
  expect find_other_tree(late, known) is none
}

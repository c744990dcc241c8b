// Finds the parent who is easiest to work out, and the remarks that settle it.
part of hint

// Whether every tree has this link, if it fits the chronicle, the cited remarks and the ticks.
spec fn can_be_worked_out(link: Link, evidence: Evidence, cited: [Int], sheet: Sheet) -> Bool {
  (every at in cited { 0 <= at < evidence.gossip.size }) and every family: Tree {
    if is_tree(family, evidence.chronicle.size)
        and evidence.chronicle.fits(family)
        and (every at in cited { evidence.gossip[at].fits(family) })
        and has_right_ticks(sheet, family) {
      is_child_in(family, link.child, link.parent)
    }
  }
}

// Finds the missing link that needs the fewest remarks. A link follows from some evidence if no
// tree fits both that evidence and the link's denial.
fn easiest_deduction(puzzle: Puzzle, sheet: Sheet) -> Hint {
  proved require sheet.parents.size == puzzle.answer.size and has_right_ticks(sheet, puzzle.answer)
  claim result is :deduction(_, _) and is_true(result, puzzle, sheet)

  Evidence { chronicle, gossip } = puzzle.evidence
  links = true_links(puzzle)
  ticked = links.filter(link => sheet.parents[link.child] is not none).map(assertion)
  missing = links.filter(link => sheet.parents[link.child] is none)
  prove every link in links {
    sheet.parents[link.child] is none or sheet.parents[link.child] == link.parent
  } by {
    has_one_parent(
      puzzle.answer,
      link.child,
      link.parent,
      sheet.parents[link.child] else link.parent,
    )
  }

  prove every remark in ticked { states_a_tick(remark, sheet) }

  // A search is slow, and isn't needed if a tree that's already known will do.
  var known = near_misses(puzzle, missing)
  for cited in subsets(gossip.size) {
    for link in missing {
      premises = [denial(link)] + cited.map(at => gossip[at]) + ticked
      if known.any(family => premises.all(remark => remark.fits(family))) { continue }
      doubted = Evidence { chronicle: copy chronicle, gossip: premises }
      found = find_other_tree(doubted, []) else {
        proof follows_if_no_tree_denies_it(link, puzzle.evidence, cited, sheet, doubted)
        return :deduction(link, cited)
      }

      known.push(found)
    }
  }

  panic("the whole of the gossip settles every link")
}

// Lists the trees that fit the chronicle, and differ from the answer by one of these children.
fn near_misses(puzzle: Puzzle, missing: [Link]) -> List<Tree> {
  var answer = Sheet(puzzle.answer.size)
  for parent in answer.people() {
    for child in children_of(puzzle.answer, parent) { _ = answer.link(child, parent) }
  }

  var found = List<Tree>()
  for link in missing {
    for parent in answer.people() {
      var moved = copy answer
      if parent == link.parent or not moved.link(link.child, parent) { continue }
      for rank in 0..=answer.children(parent).size {
        var order = answer.children(parent)
        order.insert(rank, link.child)
        moved.rank(order)
        found.push(moved.branch(founder))
      }
    }
  }

  found.filter(family => puzzle.evidence.chronicle.fits(family))
}

fn assertion(link: Link) -> Remark {
  Remark { subject: link.child, fact: :kin_to(link.parent, Kinship { up: 1, down: 0 }) }
}

fn denial(link: Link) -> Remark {
  Remark { subject: link.child, fact: :not_child_of(link.parent) }
}

// Lists every subset of the numbers below `size`, smallest first.
fn subsets(size: Int) -> List<List<Int>> {
  claim every subset in result {
    every item in subset { 0 <= item < size }
  }

  var found: List<List<Int>> = [[]]
  for item in 0..size { found.append(found.map(subset => subset + [item])) }
  found.sorted_by(subset => subset.size)
}

// Finds the player's next step: a mistake to mend, or else the easiest thing to work out.
import ./gossip { Remark }
import ./place { Kinship }
import ./puzzle { Puzzle }
import ./search { Evidence, find_rival }
import ./sheet { Link, Sheet }
import ./tree { Person, Seat, Tree, parent_of }

// A deduction follows from the chronicle, the parents that are ticked, and the remarks that it
// cites by their positions in the gossip.
pub type Hint =
  | wrong_tick(child: Person)
  | wrong_cross(link: Link)
  | deduction(link: Link, cited: List<Int>)
  | wrong_order(parent: Person)
  | ready

pub fn next_hint(puzzle: Puzzle, sheet: Sheet) -> Hint {
  links = true_links(puzzle)
  if links.first_where(link => (sheet.parents[link.child] else link.parent) != link.parent)
      is some(link) {
    return :wrong_tick(link.child)
  }

  if links.first_where(link => sheet.ruled_out.has(link)) is some(link) {
    return :wrong_cross(link)
  }

  if not sheet.unplaced().is_empty() { return easiest_deduction(puzzle, sheet) }

  misranked = sheet.people()
    .first_where(parent => sheet.children(parent) != children_of(puzzle.answer, parent))
  :wrong_order(misranked else return :ready)
}

// Returns the child whose row of the grid the hint is about, if it's about one.
pub fn Hint.child(self) -> Person? {
  match self {
    :wrong_tick(child) => child
    :wrong_cross(link) | :deduction(link, _) => link.child
    :wrong_order(_) | :ready => none
  }
}

pub fn Hint.cites(self, remark_number: Int) -> Bool {
  self is :deduction(_, cited) and cited.has(remark_number)
}

// Does what the hint points to.
pub fn Hint.apply(self, puzzle: Puzzle, edit sheet: Sheet) {
  match self {
    :wrong_tick(child) => sheet.unlink(child)
    :wrong_cross(link) => sheet.toggle_ruled_out(link)
    :deduction(link, _) => _ = sheet.link(link.child, link.parent)
    :wrong_order(parent) => sheet.rank(children_of(puzzle.answer, parent))
    :ready => {}
  }
}

// These are in the order of the grid's rows, since the answer's own order would give it away.
fn true_links(puzzle: Puzzle) -> List<Link> {
  puzzle.evidence.chronicle.roll()
    .filter_map(child => Link { child, parent: try parent_of(puzzle.answer, child) })
}

fn children_of(family: [Seat], parent: Person) -> List<Person> {
  family.map(seat => seat.person).filter(child => parent_of(family, child) == parent)
}

// Finds the missing link that needs the fewest remarks. A link follows from some evidence if no
// tree fits both that evidence and the link's denial.
fn easiest_deduction(puzzle: Puzzle, sheet: Sheet) -> Hint {
  Evidence { chronicle, gossip } = puzzle.evidence
  links = true_links(puzzle)
  ticked = links.filter(link => sheet.parents[link.child] is not none).map(assertion)
  missing = links.filter(link => sheet.parents[link.child] is none)

  // A search is slow, and isn't needed if a tree that's already known will do.
  var rivals = near_misses(puzzle, missing)
  for cited in subsets(gossip.size) {
    for link in missing {
      premises = [denial(link)] + cited.map(at => gossip[at]) + ticked
      if rivals.any(rival => premises.all(remark => remark.fits(rival))) { continue }
      rival = find_rival(Evidence { chronicle: copy chronicle, gossip: premises }, [])
        else return :deduction(link, cited)
      rivals.push(rival)
    }
  }

  panic("the whole of the gossip settles every link")
}

// Lists the trees that fit the chronicle, and differ from the answer by one of these children.
fn near_misses(puzzle: Puzzle, missing: [Link]) -> List<Tree> {
  var answer = Sheet(puzzle.answer.size)
  for parent in answer.people() {
    for child in children_of(puzzle.answer, parent) { _ = answer.link(child, parent) }
  }

  var found = List<Tree>()
  for link in missing {
    for parent in answer.people() {
      var moved = copy answer
      if parent == link.parent or not moved.link(link.child, parent) { continue }
      for rank in 0..=answer.children(parent).size {
        var order = answer.children(parent)
        order.insert(rank, link.child)
        moved.rank(order)
        found.push(moved.branch(tree.founder))
      }
    }
  }

  found.filter(family => puzzle.evidence.chronicle.fits(family))
}

fn assertion(link: Link) -> Remark {
  Remark { subject: link.child, fact: :kin_to(link.parent, Kinship { up: 1, down: 0 }) }
}

fn denial(link: Link) -> Remark {
  Remark { subject: link.child, fact: :not_child_of(link.parent) }
}

// Lists every subset of the numbers below `size`, smallest first.
fn subsets(size: Int) -> List<List<Int>> {
  var found: List<List<Int>> = [[]]
  for item in 0..size { found.append(found.map(subset => subset + [item])) }
  found.sorted_by(subset => subset.size)
}

// Finds the player's next step: a wrong tick, a wrong cross, a wrong place or a red mark to mend,
// or else the easiest parent to work out. An order of siblings that no mark shows to be wrong comes
// last, once everyone has a parent.
import ./chronicle { Chronicle }
import ./gossip { Remark }
import ./line {
  is_misplaced, is_right_line, line_on, line_puts_ahead, misplaced, take_out_of_line, without,
}
import ./marks/place_mark { clash, is_red_place, red_place_means_a_mistake, reversed_with }
import ./marks/reign_mark { is_red_reign, passed_over, red_reign_means_a_mistake }
import ./marks/remark_mark { mark_remark, remark_standing }
import ./place { Kinship }
import ./puzzle { Puzzle }
import ./rivals { is_rival, monarch_is_ahead }
import ./search { Evidence, find_other_tree }
import ./sheet {
  Link, Sheet, are_the_children, descends, elder_branch_is_truly_ahead, forks_at, has_no_mistake,
  has_no_mistake_about, has_one_brood, has_right_ticks, is_brood, is_complete, is_elder,
  is_misranked, is_never_ahead_both_ways, parts_at, place_on, sheet_puts_ahead, shows,
  shows_it_once_complete,
}
import ./tree {
  Person, Seat, Tree, children_of, founder, has_no_repeats, has_one_parent, is_brood_in,
  is_child_in, is_elder_in, is_tree, law_puts_ahead, parent_of, siblings_are_in_order,
}

part hint/explain_red, hint/deduction, hint/mend, proofs/hints

// A deduction follows from the chronicle, the parents that are ticked, and the remarks that it
// cites by their positions in the gossip. A red mark is red because that parent's children are out
// of order.
pub type Hint =
  | wrong_tick(child: Person)
  | wrong_cross(link: Link)
  | wrong_place(Person)
  | red_mark(parent: Person, target: Target)
  | deduction(link: Link, cited: List<Int>)
  | wrong_order(parent: Person)
  | ready

// The red mark that a hint points to. A remark or a reign goes by its position in its list.
pub type Target = remark(Int) | reign(Int) | place(Person)

// Whether what the hint tells the player is true.
pub spec fn is_true(hint: Hint, puzzle: Puzzle, sheet: Sheet) -> Bool {
  (answer, chronicle) = (puzzle.answer, puzzle.evidence.chronicle)
  match hint {
    :wrong_tick(child) => 0 <= child < sheet.parents.size
      and sheet.parents[child] is some(parent)
      and not is_child_in(answer, child, parent)
    :wrong_cross(link) => sheet.ruled_out.has(link) and is_child_in(answer, link.child, link.parent)
    :wrong_place(person) => is_misplaced(line_on(sheet, chronicle), chronicle, answer, person)
    :red_mark(parent, target) => has_right_ticks(sheet, answer)
      and is_misranked(sheet, answer, parent)
      and is_first_red(target, parent, puzzle, sheet)
    :deduction(link, cited) => has_right_ticks(sheet, answer)
      and is_child_in(answer, link.child, link.parent)
      and 0 <= link.child < sheet.parents.size
      and sheet.parents[link.child] is none
      and can_be_worked_out(link, puzzle.evidence, cited, sheet)
    :wrong_order(parent) =>
      has_right_ticks(sheet, answer) and is_complete(sheet) and is_misranked(sheet, answer, parent)
    :ready => shows(sheet, answer)
  }
}

pub fn next_hint(puzzle: Puzzle, sheet: Sheet) -> Hint {
  require sheet.parents.size == puzzle.answer.size
  claim is_true(result, puzzle, sheet)

  // A player who's been told of a mistake is shown one.
  claim if has_red_mark(puzzle, sheet) { result is not (:deduction(_, _) | :ready) }

  // Only a wrong tick or a wrong cross comes before a wrong place.
  claim result is :wrong_tick(_) | :wrong_cross(_) | :wrong_place(_)
    or is_right_line(line_on(sheet, puzzle.evidence.chronicle), puzzle.answer)

  links = true_links(puzzle)
  if links.first_where(link => (sheet.parents[link.child] else link.parent) != link.parent)
      is some(link) {
    return :wrong_tick(link.child)
  }

  if links.first_where(link => sheet.ruled_out.has(link)) is some(link) {
    return :wrong_cross(link)
  }

  chronicle = puzzle.evidence.chronicle
  if misplaced(line_on(sheet, chronicle), chronicle, puzzle.answer) is some(person) {
    return :wrong_place(person)
  }

  proof if shows(sheet, puzzle.answer) { answer_has_no_red_mark(puzzle, sheet) }
  if sheet.unplaced().is_empty() { return check_order(puzzle.answer, sheet) }
  explain_red_mark(puzzle, sheet) else easiest_deduction(puzzle, sheet)
}

fn check_order(answer: [Seat], sheet: Sheet) -> Hint {
  proved require is_tree(answer, sheet.parents.size)
    and has_right_ticks(sheet, answer)
    and is_complete(sheet)
  claim if result is :wrong_order(parent) {
    is_misranked(sheet, answer, parent)
  } else {
    result is :ready and shows(sheet, answer)
  }

  for parent in 0..answer.size {
    // The families that have been passed are all in order.
    invariant every earlier in 0..parent { not is_misranked(sheet, answer, earlier) }

    (brood, true_brood) = (sheet.children(parent), children_of(answer, parent))
    proof differ_only_in_order(sheet, answer, parent, brood, true_brood)
    if brood != true_brood { return :wrong_order(parent) }
  }

  proof has_the_answer(sheet, answer)
  :ready
}

// Returns the child whose row of the grid the hint is about, if it's about one.
pub fn Hint.child(self) -> Person? {
  match self {
    :wrong_tick(child) => child
    :wrong_cross(link) | :deduction(link, _) => link.child
    :wrong_place(_) | :red_mark(_, _) | :wrong_order(_) | :ready => none
  }
}

pub fn Hint.is_about_reign(self, at: Int) -> Bool {
  self is :red_mark(_, target) and target == :reign(at)
}

pub fn Hint.is_about_place(self, person: Person) -> Bool {
  self == :wrong_place(person) or (self is :red_mark(_, target) and target == :place(person))
}

pub fn Hint.cites(self, remark_number: Int) -> Bool {
  match self {
    :red_mark(_, target) => target == :remark(remark_number)
    :deduction(_, cited) => cited.has(remark_number)
    :wrong_tick(_) | :wrong_cross(_) | :wrong_place(_) | :wrong_order(_) | :ready => false
  }
}

// These are in the order of the grid's rows, since the answer's own order would give it away.
fn true_links(puzzle: Puzzle) -> List<Link> {
  claim are_the_links(result, puzzle.answer)

  roll = puzzle.evidence.chronicle.roll()
  prove every at in 1..puzzle.answer.size {
    parent_of(puzzle.answer, puzzle.answer[at].person) is not none
  } by {
    tree.has_exactly_one_parent(puzzle.answer, puzzle.answer.size, at)
  }

  prove every child in 1..puzzle.answer.size {
    roll.has(child) and parent_of(puzzle.answer, child) is not none
  }

  roll.filter_map(child => Link { child, parent: try parent_of(puzzle.answer, child) })
}

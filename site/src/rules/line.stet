// The player's line of succession, in which the monarchs are fixed and the uncrowned can be moved.
import ./chronicle { Chronicle, has_died_by }
import ./place
import ./rivals { monarch_is_ahead }
import ./sheet { Link, Sheet, has_the_same_grid }
import ./tree { Person, Seat, founder, has_no_repeats, is_child_in, is_tree, law_puts_ahead }

part proofs/line

// A line starts at the founder, has the monarchs in order of reign, and has nobody twice.
pub fn is_line(people: [Person], chronicle: Chronicle) -> Bool {
  claim result
    == (people.first() == founder
      and has_no_repeats(people)
      and (every person in people { 0 <= person < chronicle.size })
      and crowned_in(people, chronicle) == chronicle.monarchs())

  for at, person in people {
    if person < 0 or person >= chronicle.size or people[..at].has(person) { return false }
  }

  people.first() == founder and crowned_in(people, chronicle) == chronicle.monarchs()
}

fn crowned_in(people: [Person], chronicle: Chronicle) -> List<Person> {
  people.filter(person => chronicle.rulers.has(person))
}

// A sheet starts with no line, and one from storage may have a line that can't be this puzzle's.
pub fn line_on(sheet: Sheet, chronicle: Chronicle) -> List<Person> {
  claim is_line(result, chronicle)

  if is_line(sheet.line, chronicle) { sheet.line } else { chronicle.monarchs() }
}

pub fn true_line(answer: [Seat]) -> List<Person> {
  claim every one: Person {
    every other: Person {
      line_puts_ahead(result, one, other) == law_puts_ahead(answer, one, other)
    }
  }

  answer.map(seat => seat.person)
}

// Lists those who aren't in the line, in an order that gives nothing away.
pub fn waiting(line: [Person], chronicle: Chronicle) -> List<Person> {
  claim every person: Person {
    result.has(person) == (0 <= person < chronicle.size and not line.has(person))
  }

  chronicle.roll().filter(person => not line.has(person))
}

pub fn without(line: [Person], person: Person) -> List<Person> {
  line.filter(other => other != person)
}

// Puts an uncrowned royal in the line or moves them, so that `at` others are ahead of them.
pub fn put_in_line(edit sheet: Sheet, chronicle: Chronicle, person: Person, at: Int) {
  spec others = without(line_on(old sheet, chronicle), person)
  require 0 <= person < chronicle.size and not chronicle.rulers.has(person)
  require 1 <= at <= without(line_on(sheet, chronicle), person).size
  claim line_on(sheet, chronicle) == others[..at] + [person] + others[at..]
  claim has_the_same_grid(sheet, old sheet)

  var line = without(line_on(sheet, chronicle), person)
  proof stays_a_line_without(line_on(sheet, chronicle), chronicle, person)
  line.insert(at, person)
  sheet.set_line(line)
}

pub fn take_out_of_line(edit sheet: Sheet, chronicle: Chronicle, person: Person) {
  require not chronicle.rulers.has(person)
  claim line_on(sheet, chronicle) == without(line_on(old sheet, chronicle), person)
  claim has_the_same_grid(sheet, old sheet)

  // With only the monarchs left, the sheet is just as it was before anyone was put in.
  line = without(line_on(sheet, chronicle), person)
  proof stays_a_line_without(line_on(sheet, chronicle), chronicle, person)
  sheet.set_line(if line == chronicle.monarchs() { [] } else { line })
}

// Whether both are in the line, and the first is ahead of the second.
pub fn line_puts_ahead(line: [Person], one: Person, other: Person) -> Bool {
  line.find(one) is some(first) and line.find(other) is some(second) and first < second
}

// A parent is always ahead of their child, so the line tells against this square.
pub fn is_shaded(line: [Person], link: Link) -> Bool {
  line_puts_ahead(line, link.child, link.parent)
}

// Whether everyone in the line has a better claim than all who are behind them.
pub spec fn is_right_line(line: [Person], answer: [Seat]) -> Bool {
  every one in line {
    every other in line {
      not line_puts_ahead(line, one, other) or law_puts_ahead(answer, one, other)
    }
  }
}

// Whether this is one of the uncrowned, who's on the wrong side of someone in the line.
pub spec fn is_misplaced(
  line: [Person],
  chronicle: Chronicle,
  answer: [Seat],
  person: Person,
) -> Bool {
  not chronicle.rulers.has(person) and any other in line {
    (line_puts_ahead(line, person, other) and law_puts_ahead(answer, other, person))
      or (line_puts_ahead(line, other, person) and law_puts_ahead(answer, person, other))
  }
}

// Returns the foremost of the uncrowned who's on the wrong side of a monarch, or failing that, of
// anyone in the line.
pub fn misplaced(line: [Person], chronicle: Chronicle, answer: [Seat]) -> Person? {
  proved require is_line(line, chronicle)
    and is_tree(answer, chronicle.size)
    and chronicle.fits(answer)
  claim match result {
    some(person) => is_misplaced(line, chronicle, answer, person)
    none => is_right_line(line, answer)
  }

  truth = true_line(answer)
  proof monarchs_are_in_order(line, chronicle, answer)
  first_astray(line, chronicle, truth, chronicle.monarchs())
    else first_astray(line, chronicle, truth, line)
}

// Returns the foremost of the uncrowned who's on the wrong side of any of these others.
fn first_astray(
  line: [Person],
  chronicle: Chronicle,
  truth: [Person],
  others: [Person],
) -> Person? {
  line.first_where(person => {
    not chronicle.rulers.has(person) and others.any(other => {
      (line_puts_ahead(line, person, other) and line_puts_ahead(truth, other, person))
        or (line_puts_ahead(line, other, person) and line_puts_ahead(truth, person, other))
    })
  })
}

pub proof fn no_true_parent_is_shaded(line: [Person], answer: [Seat], link: Link) {
  require is_tree(answer, answer.size) and is_right_line(line, answer)
  require is_child_in(answer, link.child, link.parent)
  claim not is_shaded(line, link)

  place.ancestors_come_first(tree.place_in(answer, link.parent), tree.place_in(answer, link.child))
  tree.better_claim_is_ahead(answer, link.parent, link.child)
}

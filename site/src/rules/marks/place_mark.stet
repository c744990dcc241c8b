// The mark on an uncrowned royal's place in the line, which is red or else isn't there.
import ../chronicle { Chronicle }
import ../line { is_right_line, line_puts_ahead }
import ../rivals { is_rival, monarch_is_ahead, rivals }
import ../sheet { Sheet, has_no_mistake, is_truly_ahead, sheet_puts_ahead }
import ../tree { Person, Seat, is_tree }

// Why a place is red. Either it's ahead of a monarch whose rival they were, or the tree has two
// people in this order and the line has them the other way round.
pub type Clash = rival_of(monarch: Person) | against_tree(ahead: Person, behind: Person)

// Whether this is one of the uncrowned, who stands ahead of a monarch whose rival they were, or
// whom the tree and the line put different ways round with anyone.
pub spec fn is_red_place(
  chronicle: Chronicle,
  sheet: Sheet,
  line: [Person],
  person: Person,
) -> Bool {
  not chronicle.rulers.has(person)
    and ((any reign in chronicle.reigns() {
      is_rival(chronicle, reign, person) and line_puts_ahead(line, person, reign.monarch)
    }) or (any other in line { is_against_tree(sheet, line, person, other) }))
}

pub spec fn is_against_tree(sheet: Sheet, line: [Person], one: Person, other: Person) -> Bool {
  (line_puts_ahead(line, one, other) and sheet_puts_ahead(sheet, other, one))
    or (line_puts_ahead(line, other, one) and sheet_puts_ahead(sheet, one, other))
}

// Returns none unless this person's place is red. The chronicle is the surer witness, so it's heard
// before the tree.
pub fn clash(chronicle: Chronicle, sheet: Sheet, line: [Person], person: Person) -> Clash? {
  claim (result is not none) == is_red_place(chronicle, sheet, line, person)
  claim match result {
    some(:rival_of(monarch)) => line_puts_ahead(line, person, monarch)
      and any reign in chronicle.reigns() {
        reign.monarch == monarch and is_rival(chronicle, reign, person)
      }
    some(:against_tree(ahead, behind)) => (person == ahead or person == behind)
      and sheet_puts_ahead(sheet, ahead, behind)
      and line_puts_ahead(line, behind, ahead)
    none => true
  }

  if chronicle.rulers.has(person) { return none }
  for reign in chronicle.reigns() {
    if line_puts_ahead(line, person, reign.monarch) and rivals(chronicle, reign).has(person) {
      return :rival_of(reign.monarch)
    }
  }

  other = try reversed_with(sheet, line, person).first()
  if line_puts_ahead(line, person, other) {
    :against_tree(other, person)
  } else {
    :against_tree(person, other)
  }
}

// Lists those whom the line puts on one side of this person, and the tree on the other.
pub fn reversed_with(sheet: Sheet, line: [Person], person: Person) -> List<Person> {
  claim every other: Person {
    result.has(other) == is_against_tree(sheet, line, person, other)
  }

  line.filter(other => {
    (line_puts_ahead(line, person, other) and sheet.puts_ahead(other, person))
      or (line_puts_ahead(line, other, person) and sheet.puts_ahead(person, other))
  })
}

pub proof fn red_place_means_a_mistake(
  chronicle: Chronicle,
  sheet: Sheet,
  line: [Person],
  person: Person,
  answer: [Seat],
) {
  require is_tree(answer, chronicle.size) and chronicle.fits(answer)
  require is_red_place(chronicle, sheet, line, person)
  claim not (has_no_mistake(sheet, answer) and is_right_line(line, answer))

  if not has_no_mistake(sheet, answer) or not is_right_line(line, answer) { return }
  is_behind_every_victor(line, chronicle, answer, person)
  prove every other in line { not is_against_tree(sheet, line, person, other) } by {
    if sheet_puts_ahead(sheet, person, other) { is_truly_ahead(sheet, answer, person, other) }
    if sheet_puts_ahead(sheet, other, person) { is_truly_ahead(sheet, answer, other, person) }
  }
}

// In a right line, nobody is ahead of a monarch whose rival they were.
proof fn is_behind_every_victor(
  line: [Person],
  chronicle: Chronicle,
  answer: [Seat],
  person: Person,
) {
  require is_tree(answer, chronicle.size) and chronicle.fits(answer) and is_right_line(line, answer)
  claim every reign in chronicle.reigns() {
    if is_rival(chronicle, reign, person) { not line_puts_ahead(line, person, reign.monarch) }
  }

  prove every reign in chronicle.reigns() {
    if is_rival(chronicle, reign, person) { not line_puts_ahead(line, person, reign.monarch) }
  } by {
    monarch_is_ahead(chronicle, reign, answer, person)
  }
}

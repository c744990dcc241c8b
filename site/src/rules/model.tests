// A slow, plain version of the rules, which shares no logic with the real one. It knows nothing of
// places or lines of succession: a family is just each person's children, eldest first.
import ./chronicle { Chronicle }
import ./gossip { Remark }
import ./tree { Person, Seat }

pub data Family { children: List<List<Person>> }

pub fn from_tree(seats: [Seat]) -> Family {
  var children = List.filled(seats.size, List<Person>())
  for seat in seats {
    if tree.parent_of(seats, seat.person) is some(parent) { children[parent].push(seat.person) }
  }

  Family { children }
}

// Tries every way to give each person but the founder a parent and a birth rank.
pub fn all_families(size: Int) -> List<Family> {
  var found = List<Family>()
  var family = Family { children: List.filled(size, List<Person>()) }
  adopt_from(edit family, 1, edit found)
  found
}

fn adopt_from(edit family: Family, person: Person, edit found: List<Family>) {
  if person == family.children.size {
    found.push(family)
    return
  }

  for parent in 0..family.children.size {
    if parent == person or family.ancestors(parent).has(person) { continue }
    for rank in 0..=family.children[parent].size {
      family.children[parent].insert(rank, person)
      adopt_from(edit family, person + 1, edit found)
      _ = family.children[parent].remove(rank)
    }
  }
}

pub fn Family.parent(self, person: Person) -> Person? {
  @children.find_where(brood => brood.has(person))
}

// Lists the parent first, and the founder last.
pub fn Family.ancestors(self, person: Person) -> List<Person> {
  parent = @parent(person) else return []
  [parent] + @ancestors(parent)
}

fn Family.brood_of(self, person: Person) -> List<Person> {
  @children[@parent(person) else return []]
}

fn Family.first_living(self, person: Person, dead: [Person]) -> Person? {
  if not dead.has(person) { return person }
  for child in @children[person] {
    if @first_living(child, dead) is some(living) { return living }
  }

  none
}

// When a monarch dies, the crown looks among their descendants, then their parent's, and so on up.
pub fn Family.monarchs(self, deaths: [Person]) -> List<Person> {
  var monarchs: List<Person> = [0]
  for at, dying in deaths {
    if monarchs.last() != dying { continue }
    heirs = ([dying] + @ancestors(dying)).filter_map(head => @first_living(head, deaths[..at + 1]))
    monarchs.push(heirs[0])
  }

  monarchs
}

pub fn Family.agrees_with(self, chronicle: Chronicle) -> Bool {
  @monarchs(chronicle.deaths) == chronicle.reigns().map(reign => reign.monarch)
}

pub fn Family.bears_out(self, remark: Remark) -> Bool {
  subject = remark.subject
  brood = @brood_of(subject)
  match remark.fact {
    :kin_to(other, kinship) => {
      (own, theirs) = ([subject] + @ancestors(subject), [other] + @ancestors(other))
      up = own.find_where(ancestor => theirs.has(ancestor)) else return false
      up == kinship.up and theirs.find(own[up]) == kinship.down
    }
    :elder_sibling_of(other) => (brood.find(subject) else 0) < (brood.find(other) else 0)
    :same_generation_as(other) => @ancestors(subject).size == @ancestors(other).size
    :descended_from(other) => @ancestors(subject).has(other)
    :not_descended_from(other) => not @ancestors(subject).has(other)
    :not_child_of(other) => not @children[other].has(subject)
    :born(elders) => brood.find(subject) == elders
    :youngest(elders) => brood.size == elders + 1 and brood.last() == subject
    :childless => @children[subject].is_empty()
    :no_grandchildren => @children[subject].all(child => @children[child].is_empty())
  }
}

// Lists someone and all their descendants, in order of succession.
pub fn Family.line_from(self, head: Person) -> List<Person> {
  [head] + @children[head].flat_map(child => @line_from(child))
}

// The family may be unfinished, with several people who have no parent.
pub fn Family.is_ahead(self, one: Person, other: Person) -> Bool {
  line = @line_from(@ancestors(one).last() else one)
  line.has(other) and not line[..(line.find(one) else 0) + 1].has(other)
}

// Lists everyone else who was alive at the death of the monarch before this one.
pub fn rivals(chronicle: Chronicle, monarch: Person) -> List<Person> {
  var living = List.filled_by(chronicle.size, person => person).filter(person => person != monarch)
  for moment, dying in chronicle.deaths {
    if chronicle.rulers[moment] == monarch { break }
    living.retain(person => person != dying)
  }

  living
}

// Returns the first one's nearest ancestor who has all of them in their branch.
pub fn Family.shared_ancestor(self, people: [Person]) -> Person {
  @ancestors(people[0]).first_where(head => people.all(person => @line_from(head).has(person)))
    else panic("these are all of one branch")
}

// Whether the line has a forebear behind their descendant, or an elder sibling behind the younger,
// going by this remark alone.
pub fn contradicts(line: [Person], remark: Remark) -> Bool {
  at = line.find(remark.subject) else return false
  (before, after) = (line[..at], line[at + 1..])
  match remark.fact {
    :kin_to(other, kinship) =>
      (kinship.up == 0 and before.has(other)) or (kinship.down == 0 and after.has(other))
    :descended_from(other) => after.has(other)
    :elder_sibling_of(other) => before.has(other)
    else => false
  }
}

// Lists those whom the line and this family put the other way round from this person.
pub fn Family.reversed_with(self, line: [Person], person: Person) -> List<Person> {
  at = line.find(person) else return []
  line[..at].filter(other => @is_ahead(person, other))
    + line[at + 1..].filter(other => @is_ahead(other, person))
}

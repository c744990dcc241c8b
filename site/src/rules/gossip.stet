// What the court says about the family, and what each remark rules out.
import ./place { Kinship, is_ancestor, is_elder_sibling, is_parent, kinship }
import ./tree { Person, Seat, is_tree, law_puts_ahead, place_in, position_in }

pub type Fact =
  | kin_to(other: Person, kinship: Kinship)
  | elder_sibling_of(other: Person)
  | same_generation_as(other: Person)
  | descended_from(other: Person)
  | not_descended_from(other: Person)
  | not_child_of(other: Person)
  | born(elder_siblings: Int)
  | youngest(elder_siblings: Int)
  | childless
  | no_grandchildren

pub data Remark { subject: Person, fact: Fact }

// Returns the second person that a fact names, if there is one.
pub fn Fact.other(self) -> Person? {
  match self {
    :kin_to(other, _) | :elder_sibling_of(other) | :same_generation_as(other) => other
    :descended_from(other) | :not_descended_from(other) | :not_child_of(other) => other
    :born(_) | :youngest(_) | :childless | :no_grandchildren => none
  }
}

// If a remark says outright who stands ahead of whom, this returns the two of them in that order.
pub fn Remark.precedence(self) -> (Person, Person)? {
  match @fact {
    :kin_to(other, kin) if kin.up == 0 and kin.down > 0 => (@subject, other)
    :kin_to(other, kin) if kin.down == 0 and kin.up > 0 => (other, @subject)
    :descended_from(other) => (other, @subject)
    :elder_sibling_of(other) => (@subject, other)
    :kin_to(_, _) | :same_generation_as(_) | :not_descended_from(_) | :not_child_of(_) => none
    :born(_) | :youngest(_) | :childless | :no_grandchildren => none
  }
}

// Every fact is a test of its subject's place against one other seat at a time. So once part of a
// tree has broken a remark, adding more people can't mend it.
fn Fact.allows(self, own: [Int], seat: Seat) -> Bool {
  match self {
    :kin_to(other, stated) => seat.person != other or kinship(own, seat.place) == stated
    :elder_sibling_of(other) => seat.person != other or is_elder_sibling(own, seat.place)
    :same_generation_as(other) => seat.person != other or own.size == seat.place.size
    :descended_from(other) => seat.person != other or is_ancestor(seat.place, own)
    :not_descended_from(other) => seat.person != other or not is_ancestor(seat.place, own)
    :not_child_of(other) => seat.person != other or not is_parent(seat.place, own)
    :born(elders) => own.last() == elders
    :youngest(elders) => own.last() == elders and not is_elder_sibling(own, seat.place)
    :childless => not is_parent(own, seat.place)
    :no_grandchildren => not (is_ancestor(own, seat.place) and seat.place.size == own.size + 2)
  }
}

// Given a whole tree, this says whether the remark is true. Given part of one, it says whether the
// remark has survived so far.
pub fn Remark.fits(self, family: [Seat]) -> Bool {
  at = tree.position_of(family, @subject) else return true
  family.all(seat => @fact.allows(family[at].place, seat))
}

// Whoever a true remark puts ahead really is ahead.
pub proof fn precedence_is_true(remark: Remark, family: [Seat], ahead: Person, behind: Person) {
  require is_tree(family, family.size) and remark.fits(family)
  require remark.precedence() == (ahead, behind)
  require position_in(family, ahead) < family.size and position_in(family, behind) < family.size
  claim law_puts_ahead(family, ahead, behind)

  // The one who's ahead is an ancestor or an elder sibling, and the law puts both of those first.
  place.kinship_tells_descent(place_in(family, ahead), place_in(family, behind))
  tree.better_claim_is_ahead(family, ahead, behind)
}

// Whether two places are related just as another two are.
pub spec fn are_alike(own: [Int], other: [Int], true_own: [Int], true_other: [Int]) -> Bool {
  kinship(own, other) == kinship(true_own, true_other)
    and is_elder_sibling(own, other) == is_elder_sibling(true_own, true_other)
}

// A remark goes by how its subject is related to each other person, and by their birth rank if it
// names one. So it's true of any piece of a tree that keeps those. `own` and `true_own` are the
// subject's positions.
pub proof fn fits_a_piece_too(
  remark: Remark,
  piece: [Seat],
  family: [Seat],
  own: Int,
  true_own: Int,
) {
  require remark.fits(family)
  require tree.position_of(piece, remark.subject) == own
    and tree.position_of(family, remark.subject) == true_own
  require every seat in piece {
    any true_seat in family {
      true_seat.person == seat.person
        and are_alike(piece[own].place, seat.place, family[true_own].place, true_seat.place)
    }
  }

  require if remark.fact is :born(_) | :youngest(_) {
    piece[own].place.last() == family[true_own].place.last()
  }

  claim remark.fits(piece)

  // Kinship settles descent and generation too, which is all else that a fact can ask about.
  prove every seat in piece {
    every true_seat in family {
      if true_seat.person == seat.person
          and are_alike(piece[own].place, seat.place, family[true_own].place, true_seat.place) {
        remark.fact.allows(piece[own].place, seat)
      }
    }
  } by {
    place.kinship_tells_descent(piece[own].place, seat.place)
    place.kinship_tells_descent(family[true_own].place, true_seat.place)
    prove remark.fact.allows(family[true_own].place, true_seat)
  }
}

// Lists everything that could truthfully be said about this family.
pub fn true_remarks(family: [Seat]) -> List<Remark> {
  claim every remark in result { remark.fits(family) }

  family.flat_map(seat => remarks_to_try(family, seat)).filter(remark => remark.fits(family))
}

fn remarks_to_try(family: [Seat], subject: Seat) -> List<Remark> {
  var facts: List<Fact> = [:childless, :no_grandchildren]
  if subject.place.last() is some(elders) { facts.extend([:born(elders), :youngest(elders)]) }
  for seat in family {
    if seat.person == subject.person { continue }
    other = seat.person
    facts.extend([
      :kin_to(other, kinship(subject.place, seat.place)),
      :elder_sibling_of(other),
      :same_generation_as(other),
      :descended_from(other),
      :not_descended_from(other),
      :not_child_of(other),
    ])
  }

  facts.map(fact => Remark { subject: subject.person, fact })
}

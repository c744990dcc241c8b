// A monarch's rivals, all of whom stood behind them.
import ./chronicle { Chronicle, Reign, heir }
import ./tree { Person, Seat, is_tree, law_puts_ahead, position_in }

// A monarch's rivals are everyone else who was alive when they were crowned.
pub spec fn is_rival(chronicle: Chronicle, reign: Reign, person: Person) -> Bool {
  0 <= person < chronicle.size
    and person != reign.monarch
    and every moment, dying in chronicle.deaths { moment >= reign.first or dying != person }
}

pub fn rivals(chronicle: Chronicle, reign: Reign) -> List<Person> {
  claim every person: Person { result.has(person) == is_rival(chronicle, reign, person) }

  List
    .filled_by(chronicle.size, person => person)
    .filter(person => person != reign.monarch and not chronicle.is_dead(person, reign.first))
}

// Whether this reign began just as the chronicle says that one did.
pub spec fn is_reign_of(chronicle: Chronicle, reign: Reign) -> Bool {
  0 <= reign.first < chronicle.rulers.size and chronicle.rulers[reign.first] == reign.monarch
}

pub proof fn monarch_is_ahead(chronicle: Chronicle, reign: Reign, family: [Seat], rival: Person) {
  require is_tree(family, chronicle.size)
    and chronicle.fits(family)
    and is_reign_of(chronicle, reign)
  require is_rival(chronicle, reign, rival)
  claim law_puts_ahead(family, reign.monarch, rival)

  heir_is_ahead(family, chronicle.deaths[..reign.first], reign.monarch, rival)
}

pub proof fn heir_is_ahead(family: [Seat], dead: [Person], crowned: Person, other: Person) {
  require is_tree(family, family.size) and heir(family, dead) == crowned
  require 0 <= other < family.size and other != crowned and not dead.has(other)
  claim law_puts_ahead(family, crowned, other) and 0 <= crowned < family.size

  prove position_in(family, other) < family.size
}

// Judges each reign as the player's tree grows.
import ./chronicle { Chronicle, Dispute, Reign }
import ./sheet { Sheet }
import ./tree { Person, founder }
import ./verdict { Standing }

// A monarch's rivals are everyone else who was alive when they were crowned.
pub fn rivals(chronicle: Chronicle, reign: Reign) -> List<Person> {
  claim every person: Person { result.has(person) == is_rival(chronicle, reign, person) }

  List
    .filled_by(chronicle.size, person => person)
    .filter(person => person != reign.monarch and not chronicle.is_dead(person, reign.first))
}

pub spec fn is_rival(chronicle: Chronicle, reign: Reign, person: Person) -> Bool {
  0 <= person < chronicle.size
    and person != reign.monarch
    and every moment in 0..reign.first { chronicle.deaths.get(moment) != person }
}

// Lists the rivals whom the sheet puts ahead of the monarch.
pub fn passed_over(chronicle: Chronicle, reign: Reign, sheet: Sheet) -> List<Person> {
  rivals(chronicle, reign).filter(rival => sheet.is_ahead(rival, reign.monarch))
}

// Returns none for the founder, and for a monarch who had no rivals.
pub fn reign_standing(chronicle: Chronicle, reign: Reign, sheet: Sheet) -> Standing? {
  spec is_marked = reign.monarch != founder
    and any person: Person { is_rival(chronicle, reign, person) }

  claim (result is not none) == is_marked
  claim (result is some(:disagrees))
    == (is_marked and any person: Person {
      is_rival(chronicle, reign, person) and sheet.is_ahead(person, reign.monarch)
    })

  claim (result is some(:agrees))
    == (is_marked and every person: Person {
      if is_rival(chronicle, reign, person) { sheet.is_ahead(reign.monarch, person) }
    })

  others = rivals(chronicle, reign)
  if reign.monarch == founder or others.is_empty() { return none }
  if not passed_over(chronicle, reign, sheet).is_empty() { return :disagrees }
  if others.all(rival => sheet.is_ahead(reign.monarch, rival)) { :agrees } else { :untested }
}

// Says why a reign is red, by naming the rival whom the sheet puts foremost.
pub fn reign_dispute(chronicle: Chronicle, reign: Reign, sheet: Sheet) -> Dispute? {
  claim (result is not none) == (reign_standing(chronicle, reign, sheet) is some(:disagrees))
  claim if result is some(dispute) {
    dispute.moment == reign.first
      and dispute.crowned == reign.monarch
      and is_rival(chronicle, reign, dispute.claimant)
      and sheet.is_ahead(dispute.claimant, reign.monarch)
  }

  ahead = passed_over(chronicle, reign, sheet)
  if ahead.is_empty() { return none }
  claimant = ahead.first_where(one => not ahead.any(other => sheet.is_ahead(other, one)))
    else panic("nobody is ahead of themselves")
  Dispute { moment: reign.first, crowned: reign.monarch, claimant }
}

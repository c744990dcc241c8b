// The mark on a reign, which goes by whom the player's tree puts ahead of its monarch.
import ../chronicle { Chronicle, Dispute, Reign, are_the_reigns, heir }
import ../rivals { heir_is_ahead, is_reign_of, is_rival, monarch_is_ahead, rivals }
import ../sheet {
  Sheet, has_no_mistake, is_complete, is_never_ahead_both_ways, is_truly_ahead, one_is_ahead,
  sheet_puts_ahead, shows,
}
import ../tree { Person, Seat, founder, is_tree, position_in }
import ./standing { Standing }

part proofs/reign_mark

pub spec fn is_red_reign(chronicle: Chronicle, reign: Reign, sheet: Sheet) -> Bool {
  any person in 0..chronicle.size {
    is_rival(chronicle, reign, person) and sheet_puts_ahead(sheet, person, reign.monarch)
  }
}

// Whether the dispute is about this reign, and names the foremost rival who's ahead of its monarch.
pub spec fn is_dispute_of(
  dispute: Dispute,
  chronicle: Chronicle,
  reign: Reign,
  sheet: Sheet,
) -> Bool {
  dispute.moment == reign.first
    and dispute.crowned == reign.monarch
    and is_rival(chronicle, reign, dispute.claimant)
    and sheet_puts_ahead(sheet, dispute.claimant, reign.monarch)
    and every person in 0..chronicle.size {
      if is_rival(chronicle, reign, person) and sheet_puts_ahead(sheet, person, reign.monarch) {
        not sheet_puts_ahead(sheet, person, dispute.claimant)
      }
    }
}

// Lists the rivals whom the sheet puts ahead of the monarch.
pub fn passed_over(chronicle: Chronicle, reign: Reign, sheet: Sheet) -> List<Person> {
  claim every person: Person {
    result.has(person)
      == (is_rival(chronicle, reign, person) and sheet_puts_ahead(sheet, person, reign.monarch))
  }

  claim result.is_empty() == not is_red_reign(chronicle, reign, sheet)

  rivals(chronicle, reign).filter(rival => sheet.puts_ahead(rival, reign.monarch))
}

// Returns none for the founder, and for a monarch who had no rivals.
pub fn reign_standing(chronicle: Chronicle, reign: Reign, sheet: Sheet) -> Standing? {
  spec is_marked = reign.monarch != founder
    and any person in 0..chronicle.size { is_rival(chronicle, reign, person) }

  claim (result is not none) == is_marked
  claim (result is some(:disagrees)) == is_red_reign(chronicle, reign, sheet)
  claim (result is some(:agrees))
    == (is_marked and every person in 0..chronicle.size {
      if is_rival(chronicle, reign, person) { sheet_puts_ahead(sheet, reign.monarch, person) }
    })

  prove every person in 0..chronicle.size {
    if sheet_puts_ahead(sheet, person, reign.monarch) {
      not sheet_puts_ahead(sheet, reign.monarch, person)
    }
  } by {
    is_never_ahead_both_ways(sheet, person, reign.monarch)
  }

  others = rivals(chronicle, reign)
  if reign.monarch == founder or others.is_empty() { return none }
  if not passed_over(chronicle, reign, sheet).is_empty() { return :disagrees }
  if others.all(rival => sheet.puts_ahead(reign.monarch, rival)) { :agrees } else { :untested }
}

// Says why a reign is red, by naming the rival whom the sheet puts foremost.
pub fn reign_dispute(chronicle: Chronicle, reign: Reign, sheet: Sheet) -> Dispute? {
  claim (result is not none) == is_red_reign(chronicle, reign, sheet)
  claim if result is some(dispute) { is_dispute_of(dispute, chronicle, reign, sheet) }

  ahead = passed_over(chronicle, reign, sheet)
  if ahead.is_empty() { return none }
  claimant = ahead.first_where(one => not ahead.any(other => sheet.puts_ahead(other, one)))
    else panic("nobody is ahead of themselves")
  Dispute { moment: reign.first, crowned: reign.monarch, claimant }
}

pub proof fn red_reign_means_a_mistake(
  chronicle: Chronicle,
  reign: Reign,
  sheet: Sheet,
  answer: [Seat],
) {
  require is_tree(answer, chronicle.size)
    and chronicle.fits(answer)
    and is_reign_of(chronicle, reign)
  require is_red_reign(chronicle, reign, sheet)
  claim not has_no_mistake(sheet, answer)

  if not has_no_mistake(sheet, answer) { return }
  prove every person in 0..chronicle.size {
    if is_rival(chronicle, reign, person) { not sheet_puts_ahead(sheet, person, reign.monarch) }
  } by {
    monarch_is_ahead(chronicle, reign, answer, person)
    if sheet_puts_ahead(sheet, person, reign.monarch) {
      is_truly_ahead(sheet, answer, person, reign.monarch)
    }
  }
}

// `family` is the tree on a finished sheet. The herald refuses its succession just when some reign
// is red.
pub proof fn herald_refuses_if_any_is_red(
  chronicle: Chronicle,
  reigns: [Reign],
  sheet: Sheet,
  family: [Seat],
) {
  require are_the_reigns(reigns, chronicle.rulers) and sheet.parents.size == chronicle.size
  require is_complete(sheet) and is_tree(family, chronicle.size) and shows(sheet, family)
  claim chronicle.fits(family)
    == (every reign in reigns { not is_red_reign(chronicle, reign, sheet) })

  if chronicle.fits(family) {
    prove every reign in reigns { not is_red_reign(chronicle, reign, sheet) } by {
      if is_red_reign(chronicle, reign, sheet) {
        red_reign_means_a_mistake(chronicle, reign, sheet, family)
      }
    }
  } else if every reign in reigns { not is_red_reign(chronicle, reign, sheet) } {
    fits_so_far(chronicle, reigns, sheet, family, reigns.size - 1)
  }
}

// And the earliest red reign has the very dispute that he names.
pub proof fn herald_names_the_earliest(
  chronicle: Chronicle,
  reigns: [Reign],
  sheet: Sheet,
  family: [Seat],
  at: Int,
  dispute: Dispute,
) {
  require are_the_reigns(reigns, chronicle.rulers) and sheet.parents.size == chronicle.size
  require is_complete(sheet) and is_tree(family, chronicle.size) and shows(sheet, family)
  require 0 <= at < reigns.size and is_dispute_of(dispute, chronicle, reigns[at], sheet)
  require every before in 0..at { not is_red_reign(chronicle, reigns[before], sheet) }
  claim if chronicle.first_dispute(family) returns found { found == dispute }

  if at > 0 { fits_so_far(chronicle, reigns, sheet, family, at - 1) }
  claimant_is_the_heir(chronicle, reigns[at], sheet, family, dispute)
}

// Why the marks on the reigns agree with the law of who is crowned.
part of reign_mark

spec fn is_finished(sheet: Sheet, family: [Seat]) -> Bool {
  is_complete(sheet) and has_no_mistake(sheet, family)
}

// Whoever a finished sheet would crown is put ahead of everyone else who's alive.
proof fn puts_the_heir_ahead(
  sheet: Sheet,
  family: [Seat],
  dead: [Person],
  crowned: Person,
  other: Person,
) {
  require is_finished(sheet, family) and heir(family, dead) == crowned
  require 0 <= other < family.size and other != crowned and not dead.has(other)
  claim sheet_puts_ahead(sheet, crowned, other) and not sheet_puts_ahead(sheet, other, crowned)
  claim 0 <= crowned < family.size

  heir_is_ahead(family, dead, crowned, other)
  one_is_ahead(sheet, crowned, other)
  if sheet_puts_ahead(sheet, other, crowned) { is_truly_ahead(sheet, family, other, crowned) }
}

proof fn claimant_is_the_heir(
  chronicle: Chronicle,
  reign: Reign,
  sheet: Sheet,
  family: [Seat],
  dispute: Dispute,
) {
  require is_finished(sheet, family)
    and family.size == chronicle.size
    and is_reign_of(chronicle, reign)
  require is_dispute_of(dispute, chronicle, reign, sheet)
  claim heir(family, chronicle.deaths[..reign.first]) == dispute.claimant

  dead = chronicle.deaths[..reign.first]
  prove position_in(family, reign.monarch) < family.size
  crowned = heir(family, dead) else return
  if crowned == dispute.claimant { return }
  puts_the_heir_ahead(sheet, family, dead, crowned, dispute.claimant)
  puts_the_heir_ahead(sheet, family, dead, crowned, reign.monarch)
}

// A monarch with no rival ahead of them is the heir all through their reign.
proof fn keeps_the_crown(
  chronicle: Chronicle,
  reign: Reign,
  sheet: Sheet,
  family: [Seat],
  moment: Int,
) {
  require is_finished(sheet, family) and family.size == chronicle.size
  require 0 <= reign.first <= moment < chronicle.rulers.size
    and chronicle.rulers[moment] == reign.monarch
  require not is_red_reign(chronicle, reign, sheet)
  claim heir(family, chronicle.deaths[..moment]) == reign.monarch

  dead = chronicle.deaths[..moment]
  prove position_in(family, reign.monarch) < family.size
  crowned = heir(family, dead) else return
  if crowned == reign.monarch { return }
  puts_the_heir_ahead(sheet, family, dead, crowned, reign.monarch)
}

proof fn fits_so_far(
  chronicle: Chronicle,
  reigns: [Reign],
  sheet: Sheet,
  family: [Seat],
  latest: Int,
) {
  require is_finished(sheet, family) and family.size == chronicle.size
  require are_the_reigns(reigns, chronicle.rulers) and 0 <= latest < reigns.size
  require every at in 0..=latest { not is_red_reign(chronicle, reigns[at], sheet) }
  decreases latest
  claim every moment in 0..=reigns[latest].last {
    heir(family, chronicle.deaths[..moment]) == chronicle.rulers[moment]
  }

  if latest > 0 { fits_so_far(chronicle, reigns, sheet, family, latest - 1) }
  prove every moment in reigns[latest].first..=reigns[latest].last {
    heir(family, chronicle.deaths[..moment]) == chronicle.rulers[moment]
  } by {
    keeps_the_crown(chronicle, reigns[latest], sheet, family, moment)
  }
}

// The record of who reigned and who died, and whether a tree agrees with it.
import ./place { has_better_claim }
import ./tree { Person, Seat, founder, has_no_repeats, is_tree }

part proofs/monarchs

// Time is counted in deaths. At moment 0 everyone is alive, and at moment 2 two people have died.
// `rulers` says who wore the crown at each moment, so a long reign repeats a name.
pub type Chronicle {
  pub readonly size: Size,
  pub readonly deaths: List<Person>,
  pub readonly rulers: List<Person>,
} where rulers.size == deaths.size + 1
  claim @rulers[0] == founder and every ruler in @rulers { 0 <= ruler < @size }
  claim can_die_in_turn(@deaths, @size)
  // Whoever wears the crown is alive, and wears it until they die.
  claim every moment, ruler in @rulers {
    every earlier in 0..moment { @deaths[earlier] != ruler }
  }
  claim every moment, dying in @deaths {
    dying == @rulers[moment] or @rulers[moment + 1] == @rulers[moment]
  }

// Only the family's own members die, and nobody dies twice.
pub spec fn can_die_in_turn(deaths: [Person], size: Int) -> Bool {
  has_no_repeats(deaths) and every person in deaths { 0 <= person < size }
}

// A reign lasts from the moment `first` to the moment `last`, inclusive.
pub data Reign { monarch: Person, first: Int, last: Int }

// At this moment the chronicle has one person on the throne, and a tree would put `claimant` there.
pub data Dispute { moment: Int, crowned: Person, claimant: Person }

// The crown goes to the first person in line who isn't dead.
pub fn heir(family: [Seat], dead: [Person]) -> Person? {
  claim (result is none) == (every seat in family { dead.has(seat.person) })
  claim if result is some(person) { not dead.has(person) }

  at = try family.find_where(seat => not dead.has(seat.person))
  family[at].person
}

// No living person is ever passed over for someone whose claim is worse.
pub proof fn heir_has_the_best_claim(
  family: [Seat],
  size: Int,
  dead: [Person],
  crowned: Int,
  other: Int,
) {
  require is_tree(family, size) and 0 <= crowned < size and 0 <= other < size and other != crowned
  require heir(family, dead) == family[crowned].person and not dead.has(family[other].person)
  claim has_better_claim(family[crowned].place, family[other].place)

  tree.is_in_order_of_claim(family, crowned, other)
}

// Writes down what happens to the crown as these people die. Somebody has to be left alive.
pub fn Chronicle.of(family: [Seat], deaths: [Person]) -> Chronicle {
  proved require is_tree(family, family.size) and can_die_in_turn(deaths, family.size)
  claim result.size == family.size and result.deaths == deaths and result.fits(family)

  rulers = List.filled_by(deaths.size + 1, moment => {
    heir(family, deaths[..moment]) else panic("the whole family has died")
  })

  Chronicle { size: family.size, deaths, rulers }
}

pub fn Chronicle.fits(self, family: [Seat]) -> Bool {
  claim result
    == every moment in 0..@rulers.size { heir(family, @deaths[..moment]) == @rulers[moment] }

  for moment, ruler in @rulers {
    if heir(family, @deaths[..moment]) != ruler { return false }
  }

  true
}

// Returns the first moment at which this tree gives the crown to the wrong person.
pub fn Chronicle.first_dispute(self, family: [Seat]) -> Dispute? {
  claim if result is some(dispute) {
    0 <= dispute.moment < @rulers.size
      and dispute.crowned == @rulers[dispute.moment]
      and dispute.claimant != dispute.crowned
      and heir(family, @deaths[..dispute.moment]) == dispute.claimant
      and every moment in 0..dispute.moment { heir(family, @deaths[..moment]) == @rulers[moment] }
  }

  claim (result is none) == @fits(family)

  for moment, crowned in @rulers {
    claimant = heir(family, @deaths[..moment]) else panic("a tree has the chronicle's last ruler")
    if claimant != crowned { return Dispute { moment, crowned, claimant } }
  }

  none
}

pub fn Chronicle.is_dead(self, person: Person, moment: Int) -> Bool {
  @deaths[..moment].has(person)
}

pub fn Chronicle.last_ruler(self) -> Person { @rulers[@deaths.size] }

// Whether these reigns follow on from the first moment to the last, each with the monarch who was
// ruling all through it, and each under a different monarch from the one before.
pub spec fn are_the_reigns(reigns: [Reign], rulers: [Person]) -> Bool {
  reigns.size >= 1
    and reigns[0].first == 0
    and reigns[reigns.size - 1].last == rulers.size - 1
    and (every reign in reigns { 0 <= reign.first <= reign.last < rulers.size })
    and (every reign in reigns {
      every moment in reign.first..=reign.last { rulers[moment] == reign.monarch }
    })
    and (every at in 1..reigns.size {
      reigns[at].first == reigns[at - 1].last + 1 and reigns[at].monarch != reigns[at - 1].monarch
    })
}

pub fn Chronicle.reigns(self) -> List<Reign> {
  claim are_the_reigns(result, @rulers)

  var reigns = List<Reign>()
  for moment, monarch in @rulers {
    invariant if moment == 0 {
      reigns.is_empty()
    } else {
      are_the_reigns(reigns, @rulers[..moment])
    }

    if moment > 0 and @rulers[moment - 1] == monarch {
      reigns[reigns.size - 1].last = moment
    } else {
      reigns.push(Reign { monarch, first: moment, last: moment })
    }
  }

  reigns
}

// Lists everyone who wore the crown, once each, in the order of their reigns.
pub fn Chronicle.monarchs(self) -> List<Person> {
  claim result == @reigns().map(reign => reign.monarch) and has_no_repeats(result)
  claim every person: Person { result.has(person) == @rulers.has(person) }

  reigns = @reigns()
  prove every at in 0..reigns.size {
    every before in 0..at { reigns[before].monarch != reigns[at].monarch }
  } by {
    has_died_by(self, reigns, before, at)
  }

  reigns.map(reign => reign.monarch)
}

// Lists everyone who isn't among the deaths. The last monarch is one of them.
pub fn Chronicle.survivors(self) -> List<Person> {
  claim every person: Person {
    result.has(person) == (0 <= person < @size and not @deaths.has(person))
  }

  claim has_no_repeats(result) and result.has(@last_ruler())

  List.filled_by(@size, person => person).filter(person => not @deaths.has(person))
}

// Lists everyone in an order that gives nothing away: the monarchs, and then the others as they
// died.
pub fn Chronicle.roll(self) -> List<Person> {
  claim every person: Person { result.has(person) == (0 <= person < @size) }
  claim has_no_repeats(result) and result.starts_with(@monarchs()) and result[0] == founder

  uncrowned = (@deaths + @survivors()).filter(person => not @rulers.has(person))
  @monarchs() + uncrowned
}

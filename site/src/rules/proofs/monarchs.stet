// Why the list of monarchs tells the same story as the record of who ruled at each moment.
part of chronicle

// With the deaths, the bare list of monarchs says who ruled at every moment.
pub proof fn monarchs_tell_the_whole_story(one: Chronicle, other: Chronicle) {
  require one.deaths == other.deaths and one.monarchs() == other.monarchs()
  claim one.rulers == other.rulers

  (reigns, others) = (one.reigns(), other.reigns())

  // Each reign ends at the same moment in both, and begins just after the one before it ended.
  prove every at in 0..reigns.size { reigns[at] == others[at] } by {
    ends_alike(one, other, reigns, others, at)
    if at > 0 { ends_alike(one, other, reigns, others, at - 1) }
  }

  prove every moment in 0..one.rulers.size { one.rulers[moment] == other.rulers[moment] } by {
    is_in_a_reign(reigns, one.rulers, moment, reigns.size - 1)
  }
}

// Nobody dies twice, so a reign has only one moment at which it can end.
proof fn ends_alike(one: Chronicle, other: Chronicle, reigns: [Reign], others: [Reign], at: Int) {
  require are_the_reigns(reigns, one.rulers) and are_the_reigns(others, other.rulers)
  require one.deaths == other.deaths and 0 <= at < reigns.size == others.size
  require reigns[at].monarch == others[at].monarch
  claim reigns[at].last == others[at].last

  if at == reigns.size - 1 { return }
  has_died_by(one, reigns, at, at + 1)
  has_died_by(other, others, at, at + 1)
}

proof fn is_in_a_reign(reigns: [Reign], rulers: [Person], moment: Int, latest: Int) {
  require are_the_reigns(reigns, rulers)
    and 0 <= latest < reigns.size
    and 0 <= moment <= reigns[latest].last
  claim any reign in reigns { reign.first <= moment <= reign.last }

  if moment < reigns[latest].first { is_in_a_reign(reigns, rulers, moment, latest - 1) }
}

// A reign ends with its monarch's death, and so they can't have a later one.
pub proof fn has_died_by(chronicle: Chronicle, reigns: [Reign], earlier: Int, later: Int) {
  require are_the_reigns(reigns, chronicle.rulers) and 0 <= earlier < later < reigns.size
  claim reigns[earlier].last < reigns[later].first
  claim chronicle.deaths[reigns[earlier].last] == reigns[earlier].monarch

  if earlier < later - 1 { has_died_by(chronicle, reigns, earlier, later - 1) }
}

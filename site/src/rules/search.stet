// The search for a second tree that fits all of the evidence. It's proved to miss none.
//
// It builds trees in order of succession, trying each person who could come next in each generation
// that they could be in, and gives a tree up as soon as it breaks a remark.
import ./chronicle { Chronicle }
import ./gossip { Remark }
import ./lookahead { is_too_late }
import ./tree { Person, Seat, Tree, is_tree, position_of }

// This is all that the player is told.
pub data Evidence { chronicle: Chronicle, gossip: List<Remark> }

pub fn Evidence.fits(self, family: [Seat]) -> Bool {
  @chronicle.fits(family) and @gossip.all(remark => remark.fits(family))
}

pub spec fn is_solution(evidence: Evidence, family: [Seat]) -> Bool {
  is_tree(family, evidence.chronicle.size) and evidence.fits(family)
}

// Returns a tree other than `known` that fits the evidence, or none if there isn't one.
pub fn find_other_tree(evidence: Evidence, known: [Seat]) -> Tree? {
  claim if result is some(other) { other != known and evidence.fits(other) }
  claim if result is none {
    every family: Tree {
      if is_solution(evidence, family) { family == known }
    }
  }

  var start = tree.founder_alone()
  finish(edit start, evidence, known)
}

spec fn is_other_tree(family: [Seat], start: [Seat], evidence: Evidence, known: [Seat]) -> Bool {
  is_solution(evidence, family) and family != known and family.starts_with(start)
}

fn finish(edit start: Tree, evidence: Evidence, known: [Seat]) -> Tree? {
  require start.size >= 1
  claim start == old start
  claim if result is some(other) { other != known and evidence.fits(other) }
  claim if result is none {
    every family: Tree { not is_other_tree(family, start, evidence, known) }
  }

  if start.size >= evidence.chronicle.size {
    return if start != known and evidence.fits(start) { start } else { none }
  }

  for person in 0..evidence.chronicle.size {
    invariant start == old start
    invariant every family: Tree {
      if is_other_tree(family, start, evidence, known) { family[start.size].person >= person }
    }

    if may_come_next(evidence.chronicle, start, person) {
      if finish_with(edit start, person, evidence, known) is some(other) { return other }
    }
  }

  none
}

// Tries the trees in which this person comes next.
fn finish_with(edit start: Tree, person: Person, evidence: Evidence, known: [Seat]) -> Tree? {
  require 1 <= start.size < evidence.chronicle.size
  claim start == old start
  claim if result is some(other) { other != known and evidence.fits(other) }
  claim if result is none {
    every family: Tree {
      if is_other_tree(family, start, evidence, known) { family[start.size].person != person }
    }
  }

  deepest = start[start.size - 1].place.size + 1
  for generation in 1..deepest + 1 {
    invariant every family: Tree {
      if is_other_tree(family, start, evidence, known) and family[start.size].person == person {
        family[start.size].place.size >= generation
      }
    }

    tree.append(edit start, person, generation)
    found = if survives(start, evidence) { finish(edit start, evidence, known) } else { none }

    _ = start.pop()
    if found is not none { return found }
  }

  none
}

fn survives(start: [Seat], evidence: Evidence) -> Bool {
  require start.size >= 1
  claim if not result {
    every family: Tree {
      not (is_solution(evidence, family) and family.starts_with(start))
    }
  }

  size = evidence.chronicle.size
  for remark in evidence.gossip {
    prove every family: Tree {
      if is_solution(evidence, family) and family.starts_with(start) {
        not is_too_late(remark, start, size)
      }
    } by {
      lookahead.spares_a_tree_that_fits(remark, family, start.size)
    }

    if not remark.fits(start) or is_too_late(remark, start, size) { return false }
  }

  true
}

// Someone can only come next in line after every monarch who reigned while they were alive.
fn may_come_next(chronicle: Chronicle, start: [Seat], person: Person) -> Bool {
  require start.size < chronicle.size
  claim if not result {
    every family: Tree {
      if is_tree(family, chronicle.size) and chronicle.fits(family) and family.starts_with(start) {
        family[start.size].person != person
      }
    }
  }

  if position_of(start, person) is not none { return false }
  for moment, ruler in chronicle.rulers {
    if ruler != person and position_of(start, ruler) is none { return false }
    if chronicle.deaths.get(moment) == person { break }
  }

  true
}

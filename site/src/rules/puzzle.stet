// Makes puzzles that have exactly one answer.
import random { Rng }
import ./chronicle { Chronicle }
import ./dynasty
import ./gossip
import ./level { Level }
import ./search { Evidence, find_other_tree, is_solution }
import ./tree { Seat, Tree, is_tree }

pub type Puzzle { pub readonly evidence: Evidence, pub readonly answer: Tree }
  claim is_solution(@evidence, @answer)
  claim is_settled(@evidence, @answer)

// No tree but this one fits the evidence.
pub spec fn is_settled(evidence: Evidence, answer: [Seat]) -> Bool {
  every family: Tree {
    if is_solution(evidence, family) { family == answer }
  }
}

// The player is shown the deaths, the list of monarchs and the gossip, and needs nothing more. Any
// tree in which those deaths crown those monarchs, and which bears out the gossip, is the answer.
pub proof fn what_is_shown_settles_it(puzzle: Puzzle, family: [Seat]) {
  spec shown = puzzle.evidence.chronicle

  require is_tree(family, shown.size)
  require Chronicle.of(family, shown.deaths).monarchs() == shown.monarchs()
  require every remark in puzzle.evidence.gossip { remark.fits(family) }

  claim family == puzzle.answer

  chronicle.monarchs_tell_the_whole_story(Chronicle.of(family, shown.deaths), shown)
}

// The same level and number always give the same puzzle.
pub fn Puzzle.new(level: Level, number: Int) -> Puzzle {
  claim result.answer.size == level.size and result.evidence.gossip.size <= level.max_remarks

  var rng = random.stream(number, Int(level))
  loop {
    puzzle = invent(edit rng, level)
    if puzzle.evidence.gossip.size <= level.max_remarks { return puzzle }
  }
}

fn invent(edit rng: Rng, level: Level) -> Puzzle {
  claim result.answer.size == level.size

  answer = dynasty.invent_family(edit rng, level)
  chronicle = Chronicle.of(answer, dynasty.invent_deaths(edit rng, answer, level))
  var evidence = Evidence { chronicle, gossip: [] }
  add_gossip(edit evidence, answer, level, edit rng)
  drop_idle_gossip(edit evidence, answer)
  Puzzle { evidence, answer }
}

// For as long as some other tree fits, this adds a true remark that rules that tree out.
fn add_gossip(edit evidence: Evidence, answer: [Seat], level: Level, edit rng: Rng) {
  proved require is_solution(evidence, answer)
  claim is_solution(evidence, answer) and is_settled(evidence, answer)

  truths = gossip.true_remarks(answer)
  loop {
    other = find_other_tree(evidence, answer) else return
    telling = truths.filter(remark => not remark.fits(other))
    chosen = rng.weighted(telling.map(remark => level.taste_for(remark.fact)))
      else panic("two trees differ in some parent or birth rank")
    evidence.gossip.push(telling[chosen])
  }
}

// A later remark can make an earlier one needless.
fn drop_idle_gossip(edit evidence: Evidence, answer: [Seat]) {
  proved require is_solution(evidence, answer) and is_settled(evidence, answer)
  claim is_solution(evidence, answer) and is_settled(evidence, answer)

  for idle in copy evidence.gossip {
    shorter = Evidence { ..evidence, gossip: evidence.gossip.filter(remark => remark != idle) }
    if find_other_tree(shorter, answer) is none { evidence = shorter }
  }
}

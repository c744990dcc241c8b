// The plain model, for families that are too large to list: nine people make 57 million. This tries
// every shape of family, and every way of casting the people in its parts. Like the model, it
// shares no logic with the real search.
import ./gossip { Fact, Remark }
import ./level { Level }
import ./model { Family }
import ./puzzle { Puzzle }
import ./search { Evidence }
import ./tree { Person }

// A shape is a family whose members are numbered by their part, which is their turn for the crown
// if everyone lives to wear it. The founder's is 0.
pub fn all_shapes(size: Int) -> List<Family> {
  if size == 1 { return [Family { children: [[]] }] }

  // The last in line is the youngest child of whoever is just ahead, or of an ancestor of theirs.
  var shapes = List<Family>()
  for smaller in all_shapes(size - 1) {
    for parent in [size - 2] + smaller.ancestors(size - 2) {
      var children = smaller.children + [[]]
      children[parent].push(size - 1)
      shapes.push(Family { children })
    }
  }

  shapes
}

// Lists every family that fits the evidence.
pub fn solutions(shapes: [Family], evidence: Evidence) -> List<Family> {
  var parts = List<Int?>.filled(evidence.chronicle.size, none)
  parts[0] = 0
  var found = List<Family>()
  cast_the_rest(shapes, List.filled_by(shapes.size, at => at), evidence, edit parts, edit found)
  found
}

// `open` has the positions of the shapes that no remark has ruled out yet.
fn cast_the_rest(
  shapes: [Family],
  open: [Int],
  evidence: Evidence,
  edit parts: List<Int?>,
  edit found: List<Family>,
) {
  // Those who are gossiped about go first, so that a bad guess is soon seen.
  cast_order = evidence.gossip.flat_map(people_in) + List.filled_by(parts.size, person => person)
  person = cast_order.first_where(person => parts[person] is none) else {
    families = open.map(at => cast_in(shapes[at], parts))
    found.append(
      families.filter(
        family => family.agrees_with(evidence.chronicle)
          and evidence.gossip.all(remark => family.bears_out(remark))
      )
    )
    return
  }

  for part in 1..parts.size {
    if parts.has(part) { continue }
    parts[person] = part
    if not passes_anyone_over(evidence, parts) {
      remarks = evidence.gossip
        .filter(remark => people_in(remark).has(person))
        .filter_map(remark => recast(remark, parts))
      left = open.filter(at => remarks.all(remark => shapes[at].bears_out(remark)))
      if not left.is_empty() {
        cast_the_rest(shapes, left, evidence, edit parts, edit found)
      }
    }

    parts[person] = none
  }
}

// Each monarch's turn has to come after the earlier monarchs', and before that of everyone who was
// alive when they were crowned.
fn passes_anyone_over(evidence: Evidence, parts: [Int?]) -> Bool {
  chronicle = evidence.chronicle
  for moment, ruler in chronicle.rulers {
    turn = parts[ruler] else continue
    dead = chronicle.deaths[..moment]
    if turn > dead.size or turn < Set.of(chronicle.rulers[..moment + 1]).size - 1 { return true }
    for person, part in parts {
      if (part else turn) < turn and not dead.has(person) { return true }
    }
  }

  false
}

fn people_in(remark: Remark) -> List<Person> {
  [remark.subject, remark.fact.other() else remark.subject]
}

// Says the same of the people's parts, if they all have one yet.
fn recast(remark: Remark, parts: [Int?]) -> Remark? {
  fact: Fact = match remark.fact {
    :kin_to(other, kinship) => :kin_to(try parts[other], kinship)
    :elder_sibling_of(other) => :elder_sibling_of(try parts[other])
    :same_generation_as(other) => :same_generation_as(try parts[other])
    :descended_from(other) => :descended_from(try parts[other])
    :not_descended_from(other) => :not_descended_from(try parts[other])
    :not_child_of(other) => :not_child_of(try parts[other])
    :born(_) | :youngest(_) | :childless | :no_grandchildren => remark.fact
  }

  Remark { subject: try parts[remark.subject], fact }
}

fn cast_in(shape: Family, parts: [Int?]) -> Family {
  Family {
    children: parts.map(own => {
      brood = shape.children[own else panic("everyone has a part")]
      brood.map(part => parts.find(part) else panic("every part is taken"))
    }),
  }
}

test "it finds just what trying every family does, however little gossip there is" {
  set_time_limit(120s)
  for (level, puzzles) in [(Level.page, 30), (Level.squire, 3)] {
    (shapes, everyone) = (all_shapes(level.size), model.all_families(level.size))
    for number in 1..=puzzles {
      evidence = Puzzle(level, number).evidence
      var expected = everyone.filter(family => family.agrees_with(evidence.chronicle))
      for heard in 0..=evidence.gossip.size {
        gossip = evidence.gossip[..heard].list()
        expected.retain(family => gossip.all(remark => family.bears_out(remark)))
        found = solutions(shapes, Evidence { ..evidence, gossip })
        expect found.map(family => family.children).sorted()
          == expected.map(family => family.children).sorted()
      }
    }
  }
}

test "the shapes number what Catalan says they should" {
  expect [5, 7, 9, 11].map(size => all_shapes(size).size) == [14, 132, 1430, 16796]
}

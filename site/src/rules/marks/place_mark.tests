import random
import ../level { Level }
import ../model
import ../samples

test "on any sheet, the red places and whom they name match the plain model" (
  level: Level,
  seed: u32,
) {
  var rng = random.new(seed)
  (answer, chronicle) = samples.dynasty_for(edit rng, level)
  var sheet = samples.muddle(edit rng, answer, 0.7)
  line = samples.scatter(edit rng, edit sheet, chronicle)
  (plain, monarchs) = (samples.family_on(sheet), chronicle.monarchs())
  for person in sheet.people() {
    found = clash(chronicle, sheet, line, person)
    if monarchs.has(person) or not line.has(person) {
      expect found is none
      continue
    }

    behind = line[(line.find(person) else 0) + 1..]
    outlived = behind.filter(it => monarchs.has(it) and model.rivals(chronicle, it).has(person))
    if outlived.first() is some(monarch) {
      expect found == :rival_of(monarch)
    } else if plain.reversed_with(line, person).first() is some(other) {
      (ahead, last) = if behind.has(other) { (other, person) } else { (person, other) }
      expect found == :against_tree(ahead, last)
    } else {
      expect found is none
    }
  }
}

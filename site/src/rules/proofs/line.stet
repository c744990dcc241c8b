// Why moving the uncrowned leaves a line, and why the monarchs in one are always in their true
// order.
part of line

proof fn stays_a_line_without(line: [Person], chronicle: Chronicle, person: Person) {
  require is_line(line, chronicle) and not chronicle.rulers.has(person)
  claim is_line(without(line, person), chronicle)

  keeps_the_crowned(line, chronicle.rulers, person)
}

proof fn keeps_the_crowned(line: [Person], rulers: [Person], person: Person) {
  require not rulers.has(person)
  claim line.filter(other => other != person).filter(other => rulers.has(other))
    == line.filter(other => rulers.has(other))

  if line.size > 0 { keeps_the_crowned(line[..line.size - 1], rulers, person) }
}

// Each monarch was a rival of all who reigned before them.
proof fn monarchs_are_in_order(line: [Person], chronicle: Chronicle, answer: [Seat]) {
  require is_line(line, chronicle) and is_tree(answer, chronicle.size) and chronicle.fits(answer)
  claim every one in line {
    every other in line {
      if chronicle.rulers.has(one)
          and chronicle.rulers.has(other)
          and line_puts_ahead(line, one, other) {
        law_puts_ahead(answer, one, other)
      }
    }
  }

  reigns = chronicle.reigns()
  prove every later in 0..reigns.size {
    every earlier in 0..later {
      law_puts_ahead(answer, reigns[earlier].monarch, reigns[later].monarch)
    }
  } by {
    has_died_by(chronicle, reigns, earlier, later)
    monarch_is_ahead(chronicle, reigns[earlier], answer, reigns[later].monarch)
  }

  prove every later in 0..line.size {
    every earlier in 0..later {
      if chronicle.rulers.has(line[earlier]) and chronicle.rulers.has(line[later]) {
        law_puts_ahead(answer, line[earlier], line[later])
      }
    }
  }
}

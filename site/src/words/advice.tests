import ../rules/sheet { Link }

// In the House of Swanfell, this is "Joan, child of Wystan".
const link = Link { child: 3, parent: 0 }

fn words_for(hint: Hint, sheet: Sheet = Sheet(7)) -> Text { advice(Cast(:squire, 1), sheet, hint) }

test "a mistake is pointed to, and its mending isn't given away" {
  expect words_for(:wrong_tick(link.child)) == "You’ve given Joan the wrong parent."
  expect words_for(:wrong_cross(link)) == "You’ve ruled out Joan’s true parent."
  expect words_for(:wrong_place(link.child)) == "You’ve put Joan in the wrong place in the line."
  expect words_for(:red_mark(link.parent, :reign(1)))
    == "Your ticks are right, but Wystan’s children are out of order."
  expect words_for(:wrong_order(link.parent))
    == "Every parent is right, but Wystan’s children are out of order."
  expect words_for(:ready) == "There’s nothing left to mend."
}

test "a deduction lists the chronicle, any ticks and each speaker" {
  start = "You can work out Joan’s parent from just the chronicle"
  expect words_for(:deduction(link, [])) == "{start}."
  expect words_for(:deduction(link, [0, 2]))
    == "{start} and the word of the astrologer and the groom."

  var ticked = Sheet(7)
  expect ticked.link(2, link.parent)
  expect words_for(:deduction(link, []), sheet: ticked) == "{start} and your ticks."
  expect words_for(:deduction(link, [2]), sheet: ticked)
    == "{start}, your ticks and the word of the groom."
}

import ./rules/samples { ada, bert, sheet_from_links, true_sheet }

test "a saved wipe can be undone and redone, but not once the sheet has been written on" {
  wiped = Attempt { wiped: true_sheet(), hints: 2 }
  var history = History()
  restored = history.undo(wiped) else panic("the wipe is saved")
  expect restored == Attempt { sheet: true_sheet(), hints: 2 } and not history.can_undo(restored)
  expect history.redo(restored) == wiped

  history = History()
  written = history.make(wiped, :write(sheet_from_links([(bert, ada)])))
  blank = history.undo(written) else panic("the tick is a step")
  expect blank == Attempt { hints: 2 } and history.undo(blank) is none
}

test "a new step leaves nothing to redo" {
  var history = History()
  ticked = history.make(Attempt {}, :write(true_sheet()))
  expect history.undo(history.make(ticked, :wipe)) == ticked and history.can_redo()
  expect history.redo(history.make(ticked, :write(sheet_from_links([])))) is none
}

test "Undo goes back a thousand steps" {
  sheets = [true_sheet(), sheet_from_links([])]
  var history = History(), attempt = Attempt {}
  for at in 0..1001 { attempt = history.make(attempt, :write(sheets[at % 2])) }
  for _ in 0..1000 {
    attempt = history.undo(attempt) else panic("there's a step left")
  }

  expect attempt.sheet == sheets[0] and not history.can_undo(attempt)
}

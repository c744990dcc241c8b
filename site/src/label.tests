test "a long relation is broken in two, between its words" {
  expect wrapped("") == [] and wrapped("great-aunt") == ["great-aunt"]
  expect wrapped("first cousin once removed") == ["first cousin", "once removed"]
  expect wrapped("great-great-grandson") == ["great-great-", "grandson"]
}

test "a label is as large as the names where there's room, and is only broken to make it larger" {
  wide = Room { left: -200.0, right: 200.0, top: 0.0, bottom: 50.0 }
  words = "first cousin twice removed"
  expect Label(words, wide) == Label { lines: [words], size: 20.0, x: 0.0, top: 0.0 }
  expect Label(words, Room { ..wide, left: -70.0, right: 70.0 })
    == Label { lines: ["first cousin", "twice removed"], size: 20.0, x: 0.0, top: 0.0 }
}

test "a label moves a little aside from a close neighbor, and shrinks between two" {
  room = Room { left: -200.0, right: 46.0, top: 0.0, bottom: 50.0 }
  (aside, between) =
    (Label("granddaughter", room), Label("granddaughter", Room { ..room, left: -46.0 }))
  expect aside.size == 20.0 and aside.x < -10.0
  expect Label("first cousin twice removed", room).lines.size == 2
  expect 14.0 < between.size < 15.0 and between.x.abs() < 0.001
}

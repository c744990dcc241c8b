test "a long relation is broken in two, between its words" {
  expect wrapped("") == [] and wrapped("great-aunt") == ["great-aunt"]
  expect wrapped("first cousin once removed") == ["first cousin", "once removed"]
  expect wrapped("great-great-grandson") == ["great-great-", "grandson"]
}

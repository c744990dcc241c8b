test "no two royals share an initial or a robe" (level: Level, number: u32) {
  royals = Cast(level, number).royals
  expect Set.of(royals.map(royal => royal.name[0])).size == level.size
  expect Set.of(royals.map(royal => royal.look.robe)).size == level.size
}

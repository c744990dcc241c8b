test "no two royals share an initial or a robe" (level: Level, number: u32) {
  royals = Cast(level, number).royals
  expect Set.of(royals.map(royal => royal.name[0])).size == level.size
  expect Set.of(royals.map(royal => royal.look.robe)).size == level.size
}

test "each remark has a speaker of its own, so that a hint can cite it by name" (
  level: Level,
  number: u32,
) {
  cast = Cast(level, number)
  titles = List.filled_by(level.max_remarks, at => "{cast.voice(at).title}")
  expect Set.of(titles).size == level.max_remarks
}

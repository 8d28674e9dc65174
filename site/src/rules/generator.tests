test "a puzzle takes exactly the nudges that were asked for" {
  par = each(1, 2, 3)
  expect solve(Game(generate(each(0..4), 3, par)), par)?.nudge_count() == par
}

test "the seed decides the puzzle" {
  expect generate(7, 3, 2) == generate(7, 3, 2)
  expect generate(7, 3, 2) != generate(8, 3, 2)
}

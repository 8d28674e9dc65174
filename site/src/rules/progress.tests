expect [2, 3, 4, 5].map(nudges => Int(stars_for(nudges, 2))) == [3, 2, 2, 1]

test "the next uncharted level is the first that hasn't been won" {
  var progress = Progress {}
  expect progress.next_uncharted() == 13
  progress.record_win(13, 1)
  progress.record_win(15, 3)
  expect progress.next_uncharted() == 14
}

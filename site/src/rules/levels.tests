import ./game { Game }
import ./solver { solve }

test "every level can be won in its par, and in no fewer nudges" {
  set_time_limit(120s)
  level = numbered(each(1..=40))
  expect solve(Game(level.puzzle), level.par)?.nudge_count() == level.par
}

test "no level comes round to a month twice, so a month's name is enough to tell a turn by" {
  set_time_limit(120s)
  expect numbered(each(1..=40)).puzzle.last_turn() < 12
}

// The first month and the giant's stop, each clump's grains and stop, the nights, and the par.
fn summary(level: Level) -> Text {
  Puzzle { start, nights } = level.puzzle
  dust = start.dust.map(it => "{it.grains} {it.place.track.name} {it.place.stop}").join(", ")
  promised = nights.map(it => "{it.grains} {start.month.plus(it.turn).short_title()}").join(", ")
  "{start.month.short_title()} {start.giant.stop} | {dust} | {promised} | {level.par}"
}

// Stars and moves are saved by a level's number, so they'd be misplaced if one of these changed. If
// the test fails, mend the code and not this list.
const as_played: List<Text> = [
  "Apr 4 | 3 steady 1, 5 brisk 11, 8 swift 1 | 3 May, 5 Jul, 8 Aug | 1",
  "Aug 16 | 2 swift 8, 5 swift 9, 3 slow 16 | 2 Nov, 5 Dec, 3 Feb | 1",
  "Dec 6 | 6 swift 3, 5 slow 20 | 5 Feb, 5 Jun, 6 Jul | 2",
  "May 3 | 6 brisk 13 | 6 Jul, 3 Nov, 3 Dec | 1",
  "Feb 14 | 5 brisk 4, 5 steady 15 | 5 Jun, 3 Jul, 5 Aug | 2",
  "Mar 16 | 3 brisk 11 | 3 Jun, 3 Jul, 3 Aug | 3",
  "May 1 | 7 brisk 13, 2 swift 5 | 7 Jul, 4 Nov, 5 Dec | 2",
  "Dec 8 | 2 slow 20 | 2 Feb, 2 May, 2 Aug | 3",
  "Apr 7 | 7 slow 17, 3 swift 2, 6 steady 18 | 6 Jun, 3 Jul, 4 Dec | 3",
  "Apr 19 | 5 slow 0, 8 swift 7 | 5 Jun, 3 Jul, 4 Aug | 4",
  "May 18 | 7 brisk 13, 8 brisk 5, 5 swift 9 | 4 Aug, 13 Nov, 3 Dec | 4",
  "Feb 11 | 4 swift 9, 12 brisk 3 | 16 Jul, 8 Aug, 8 Dec | 5",
  "Feb 12 | 5 brisk 5, 8 slow 4, 3 brisk 3 | 3 Jul, 3 Aug, 5 Dec | 3",
  "Mar 12 | 4 brisk 10, 2 slow 23, 2 slow 1 | 2 Jun, 4 Jul, 2 Aug | 4",
  "Feb 7 | 8 slow 9, 3 brisk 3, 2 swift 5 | 2 Jul, 4 Aug, 3 Nov | 3",
  "Feb 12 | 7 slow 9, 7 brisk 11, 6 swift 9 | 7 May, 6 Jul, 4 Aug | 4",
  "Feb 26 | 8 steady 13, 8 swift 3, 4 brisk 1 | 8 Jun, 6 Nov, 4 Dec | 3",
  "Jan 9 | 3 brisk 8, 7 brisk 5, 7 brisk 7 | 7 Jun, 4 Aug, 3 Dec | 4",
  "Sep 4 | 7 brisk 13, 5 swift 8, 8 brisk 1 | 8 Jun, 4 Jul, 2 Aug | 3",
  "Sep 1 | 4 steady 18, 4 steady 1, 8 brisk 4 | 8 Nov, 2 May, 2 Jul | 4",
  "May 24 | 4 steady 6, 6 slow 3, 3 swift 8 | 3 Jul, 3 Nov, 3 Dec | 3",
  "Oct 12 | 5 slow 13, 5 brisk 3, 6 swift 5 | 2 Dec, 5 May, 2 Jul | 4",
  "Jan 11 | 2 swift 6, 6 brisk 0, 4 slow 13 | 2 Jul, 2 Aug, 6 Nov | 3",
  "Dec 22 | 2 slow 22, 7 slow 14, 4 swift 5 | 2 Jun, 3 Jul, 2 Nov | 4",
  "May 22 | 5 swift 8, 4 brisk 12, 6 brisk 2 | 5 Jul, 2 Aug, 2 Dec | 3",
  "Jan 11 | 7 steady 4, 3 brisk 13, 4 steady 11 | 2 Jun, 7 Jul, 4 Aug | 4",
  "Jun 3 | 5 brisk 9, 5 steady 17, 6 slow 1 | 3 Aug, 2 Nov, 5 May | 3",
  "Jan 5 | 6 slow 16, 8 swift 6, 5 brisk 5 | 3 Jun, 8 Aug, 8 Nov | 4",
  "Mar 14 | 7 slow 16, 5 steady 16, 8 slow 8 | 5 Jul, 4 Aug, 3 Nov | 3",
  "May 23 | 11 swift 8, 6 brisk 10 | 11 Jul, 6 Aug, 11 Dec | 4",
  "Sep 3 | 4 steady 3, 6 swift 9, 5 slow 20 | 2 Jun, 2 Jul, 2 Aug | 3",
  "Jan 10 | 3 slow 20, 5 swift 2, 2 brisk 2 | 2 Jul, 2 Aug, 5 Dec | 4",
  "Jan 9 | 4 slow 14, 2 swift 9, 3 steady 7 | 2 Jul, 2 Aug, 3 Nov | 3",
  "Mar 9 | 7 slow 22, 6 slow 23, 4 brisk 11 | 6 Jun, 4 Jul, 3 Jan | 4",
  "Nov 8 | 4 slow 12, 4 swift 9, 2 steady 4 | 2 Jun, 2 Jul, 2 Aug | 3",
  "Jan 11 | 5 slow 14, 8 steady 18, 7 slow 4 | 3 Jun, 4 Jul, 2 Aug | 4",
  "Dec 20 | 3 swift 5, 5 slow 15, 7 slow 2 | 2 Jun, 3 Jul, 2 Nov | 3",
  "Feb 14 | 3 steady 14, 6 swift 3, 5 slow 4 | 3 Jun, 3 Jul, 3 Aug | 4",
  "Mar 16 | 8 swift 7, 6 slow 20, 5 steady 9 | 2 Aug, 3 Nov, 11 Dec | 3",
  "Oct 21 | 3 steady 15, 5 slow 16, 5 slow 8 | 5 Jan, 3 Jun, 3 Jul | 4",
]

test "each of the first 40 levels has the start, nights and par that players have already seen" {
  set_time_limit(120s)
  number = each(1..=40)
  expect summary(numbered(number)) == as_played[number - 1]
}

import ./earth { Month }
import ./giant { Giant }
import ./helpers { at, clump_at, summer_puzzle }

expect rendezvous(summer_puzzle().start, 3) == at(:brisk, 11)
expect rendezvous(summer_puzzle().start, 5) is none

test "dust that's left at a rendezvous always meets Earth on time, and whole" {
  (month, planet, months) = (each(Month.all), Giant { stop: each(0..30) }, each(1..12))
  place = rendezvous(Sky(month, planet, []), months) else return
  var sky = Sky(month, planet, [clump_at(place.track, place.stop, 9)])
  for _ in 0..months { sky = sky.after(none) }
  expect sky.shower() == 9
}

test "there's a rendezvous whenever dust could drift to Earth without meeting the giant" {
  (month, planet, months) = (each(Month.all), Giant { stop: each(0..30) }, each(1..12))
  track = crossing(month.plus(months))?.place.track else return
  for stop in 0..track.length {
    var sky = Sky(month, planet, [clump_at(track, stop, 9)])
    for _ in 0..months { sky = sky.after(none) }
    expect (sky.shower() == 9) == (rendezvous(Sky(month, planet, []), months) == at(track, stop))
  }
}

// The chart relies on this, since its rings are all one size.
test "no two nights of a year have their rings on the same stop" {
  now = Sky(each(Month.all), Giant { stop: each(0..30) }, [])
  places = List.filled_by(11, turn => turn + 1).filter_map(turn => rendezvous(now, turn))
  expect Set.of(places).size == places.size
}

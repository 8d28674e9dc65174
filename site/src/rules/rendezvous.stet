import ./earth { crossing }
import ./sky { Sky }
import ./tracks { Place }

// Where dust has to be now, to drift along its track and meet Earth in that many months. It's none
// if Earth is at no crossing then, or if the giant would get to the dust first.
pub fn rendezvous(sky: Sky, months: Size) -> Place? {
  goal = (try crossing(sky.month.plus(months))).place
  start = Place {
    ..goal,
    stop: (goal.stop - months * goal.track.steps).floor_mod(goal.track.length),
  }

  var place = start, giant = sky.giant
  for _ in 0..months {
    if giant.passes(place) { return none }
    place = place.advanced()
    giant = giant.advanced()
  }

  start
}

import ../rules/giant { Giant }
import ../rules/helpers { at, clump_at }
import ../rules/solver { possible_nudges }
import ../rules/tracks { Track }

test "a clump that's dragged to a track is aimed at that one, wherever it was taken hold of" {
  (track, is_crowded) = (each(Track.all), each(false, true))
  for stop in 0..track.length {
    from = at(track, stop)
    neighbors = Direction.all.filter_map(direction => from.nudged(direction))
    places = [from] + (if is_crowded { neighbors } else { [] })
    sky = Sky(:march, Giant { stop: 0 }, places.map(place => clump_at(place.track, place.stop, 5)))

    // It can be dragged from and to its own stop, and each arrow that it would take the place of.
    spots: List<(Direction?, Point)> = [(none, chart.place_point(from))]
      + possible_nudges(sky).filter(nudge => nudge.from == from).map(nudge => {
        (some(nudge.direction), arrow_point(sky, nudge) else panic("a legal nudge has an arrow"))
      })

    for (aim, start) in spots {
      for off_center in [-20.0, 0.0, 20.0] {
        pressed = start.orbit(off_center, chart.center.angle_to(start))
        origin = if aim is some(direction) {
          drag_origin(pressed, Nudge { from, direction })
        } else {
          pressed
        }

        for (wanted, end) in spots {
          expect drag_direction(origin, end.orbit(off_center, chart.center.angle_to(end))) == wanted
        }
      }
    }
  }
}

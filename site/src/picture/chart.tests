test "Earth is drawn on a stop of the dust's just when the rules say that they share it" {
  month = each(Month.all)
  for track in Track.all {
    for stop in 0..track.length {
      place = Place { track, stop }
      gap = earth_point(month).distance_to(place_point(place))
      expect if crossing(month)?.place == place { gap < 0.001 } else { gap > 36.0 }
    }
  }
}

test "a month of travel ends where the rules put each body" {
  for month in Month.all {
    expect earth_point(month, months: 1.0).distance_to(earth_point(month.plus(1))) < 0.001
  }

  for track in Track.all {
    place = Place { track, stop: 9 }
    expect place_point(place, months: 1.0).distance_to(place_point(place.advanced())) < 0.001
  }

  planet = Giant { stop: 29 }
  expect giant_point(planet, months: 1.0).distance_to(giant_point(planet.advanced())) < 0.001
}

test "the giant is drawn at its bearing" {
  planet = Giant { stop: each(0..30) }
  angle = tau * F64(planet.bearing()) / F64(tracks.full_turn)
  expect giant_point(planet).distance_to(center.orbit(giant_radius, angle)) < 0.001
}

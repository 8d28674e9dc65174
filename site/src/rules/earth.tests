import ./tracks { Track }

expect Month.december.plus(1) == :january
expect Month.march.plus(14) == :may

test "Earth crosses each track twice a year" {
  for track in Track.all {
    expect Month.all.count(month => crossing(month)?.place.track == track) == 2
  }
}

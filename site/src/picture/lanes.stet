// The tracks, with their stops and names.
import browser
import math { pi, tau }
import ../rules/earth { Month, crossing }
import ../rules/giant { Giant }
import ../rules/tracks { Place, Track }
import ./bodies { earth_color, giant_color }
import ./brush { Color, Pen, band, disc, ink, label, rgb, ring }
import ./chart { center }
import ./point { Point }
import ./signs { Name }

const line_color = rgb(176, 186, 255)

table tint(track: Track) -> Color {
  :swift  => rgb(104, 84, 204).faded(0.34)
  :brisk  => rgb(70, 80, 190).faded(0.22)
  :steady => rgb(58, 100, 196).faded(0.28)
  :slow   => rgb(40, 96, 160).faded(0.17)
}

pub fn paint_dust_tracks(pen: Pen) {
  for track in Track.all {
    (inner, outer) = chart.edges(track)

    // A star showing through would pass for a stop.
    band(pen, center, (inner, outer), 0.0, tau, ink)
    band(pen, center, (inner, outer), 0.0, tau, tint(track))
    ring(pen, center, inner, line_color.faded(0.14), width: 1.0)
    ring(pen, center, outer, line_color.faded(0.14), width: 1.0)
    for stop in 0..track.length {
      disc(pen, chart.place_point(Place { track, stop }), 4.0, line_color.faded(0.7))
    }
  }
}

pub fn paint_name(pen: Pen, name: Name) {
  text = "{name.track.title.upper_ascii()} +{name.track.steps}"
  pen.save()
  pen.translate(name.at().x, name.at().y)
  pen.rotate(pi - name.angle)
  label(pen, text, Point { x: 0.0, y: 0.0 }, 14.0, line_color.faded(0.8))
  pen.restore()
}

pub fn paint_earth_track(pen: Pen) {
  ring(pen, chart.sun, chart.earth_radius, earth_color.faded(0.6), width: 2.0)
  for month in Month.all {
    at = chart.earth_point(month)
    is_crossing = crossing(month) is not none
    disc(pen, at, 22.0, ink)
    if is_crossing { ring(pen, at, 22.0, earth_color.faded(0.8)) }
    label(
      pen,
      month.short_title(),
      at,
      17.0,
      earth_color.faded(if is_crossing { 1.0 } else { 0.7 }),
    )
  }
}

// This also shades the stops from which dust would be flung this month.
pub fn paint_giant_track(pen: Pen, planet: Giant) {
  ring(pen, center, chart.giant_radius, giant_color.faded(0.16))
  for stop in 0..giant.track_length {
    disc(pen, chart.giant_point(Giant { stop }), 2.5, giant_color.faded(0.5))
  }

  ring(pen, chart.giant_point(planet.advanced()), 11.0, giant_color.faded(0.7), dash: 3.0)
  for track in Track.all {
    for stop in 0..track.length {
      if planet.passes(Place { track, stop }) { shade_stop(pen, Place { track, stop }) }
    }
  }
}

fn shade_stop(pen: Pen, place: Place) {
  (inner, outer) = chart.edges(place.track)
  (middle, half) = (chart.angle_of(place), chart.stop_angle(place.track) / 2.0 - 0.003)
  band(
    pen,
    center,
    (inner + 1.0, outer - 1.0),
    middle - half,
    middle + half,
    giant_color.faded(0.36),
  )
}

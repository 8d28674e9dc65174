// Where things are part way through a month. First everything travels along its track, and then the
// giant flings what it has passed.
import ../rules/sky { Journey, Nudge, Sky, journey }
import ./chart
import ./point { Point }

const travel_seconds = 0.7
const fling_seconds = 0.55

// A month that set out from `sky`, and has been playing for `seconds`.
pub data Motion { sky: Sky, journeys: List<Journey>, seconds: F64 = 0.0 }

pub fn Motion.new(sky: Sky, nudge: Nudge?) -> Motion {
  Motion { sky, journeys: sky.dust.map(clump => journey(clump, nudge, sky.giant)) }
}

pub fn Motion.duration(self) -> F64 {
  travel_seconds + (if @journeys.any(trip => trip.is_flung) { fling_seconds } else { 0.0 })
}

// How much of the month's travel is done, from 0 to 1.
pub fn Motion.months(self) -> F64 { ease(@seconds / travel_seconds) }

// `wake` is the path that it has just come along.
pub data MovingClump { at: Point, grains: Int, wake: List<Point>, is_flung: Bool }

pub fn Motion.clumps(self) -> List<MovingClump> {
  @journeys.flat_map(trip => {
    if trip.is_flung and @seconds > travel_seconds { @flying(trip) } else { [@traveling(trip)] }
  })
}

fn Motion.traveling(self, trip: Journey) -> MovingClump {
  months = @months()
  MovingClump {
    at: chart.place_point(trip.start, months: months),
    grains: trip.pieces.sum(piece => Int(piece.grains)),
    wake: wake(months, earlier => chart.place_point(trip.start, months: earlier)),
    is_flung: false,
  }
}

fn Motion.flying(self, trip: Journey) -> List<MovingClump> {
  share = ease((@seconds - travel_seconds) / fling_seconds)
  from = chart.place_point(trip.end)
  trip.pieces.map(piece => MovingClump {
    at: from.toward(chart.place_point(piece.place), share),
    grains: piece.grains,
    wake: wake(share, earlier => from.toward(chart.place_point(piece.place), earlier)),
    is_flung: true,
  })
}

// Its tail lags behind, and catches up as the clump comes to rest.
fn wake(share: F64, position: fn(F64) -> Point) -> List<Point> {
  tail = share.powi(4)
  List.filled_by(17, step => position(tail + (share - tail) * F64(step) / 16.0))
}

fn ease(share: F64) -> F64 {
  within = share.clamp(0.0, 1.0)
  within * within * (3.0 - 2.0 * within)
}

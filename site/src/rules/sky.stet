// Where everything is, and what one month does to it.
import json { Json }
import ./dust { Clump, are_apart, gather, grains_at, most_grains, total_grains }
import ./earth { Month, crossing }
import ./giant { Giant, fling, is_flung_from }
import ./tracks { Direction, Place }

// Bumps the clump that's at `from`.
pub data Nudge { from: Place, direction: Direction }
pub Nudge is Json

// The dust and the planets in one month. What the page calls a sky, as in "Sky 12", is a `Level`.
// No two clumps share a stop, so a place names one clump, and a nudge can't move two.
pub type Sky {
  pub readonly month: Month,
  pub readonly giant: Giant,
  pub readonly dust: List<Clump>,
}
  claim are_apart(@dust)
  claim total_grains(@dust) <= most_grains

pub fn Sky.new(month: Month, giant: Giant, dust: [Clump]) -> Sky {
  proved require total_grains(dust) <= most_grains
  claim never panics
  claim result.month == month and result.giant == giant
  claim every place: Place { grains_at(result.dust, place) == grains_at(dust, place) }

  Sky { month, giant, dust: gather(dust) }
}

pub fn Sky.clump_at(self, place: Place) -> Clump? {
  claim every clump in @dust {
    if clump.place == place { result == clump }
  }

  claim if result is some(found) { found.place == place and @dust.has(found) }

  @dust.first_where(clump => clump.place == place)
}

pub fn Sky.allows(self, nudge: Nudge) -> Bool {
  spec leaves_the_tracks =
    (nudge.from.track, nudge.direction) is (:swift, :inward) | (:slow, :outward)
  claim result == (@dust.any(clump => clump.place == nudge.from) and not leaves_the_tracks)

  @clump_at(nudge.from) is not none and nudge.from.nudged(nudge.direction) is not none
}

// What a planned nudge comes to. With no dust on its stop, it's idle, and the month is a wait.
pub fn Sky.move_for(self, planned: Nudge?) -> Nudge? {
  claim if planned is some(nudge) and @allows(nudge) { result == planned } else { result is none }

  if @allows(try planned) { planned } else { none }
}

pub spec fn Sky.grains_at_earth(self) -> Int {
  if crossing(@month) is some(met) { grains_at(@dust, met.place) } else { 0 }
}

// The strength of this month's shower, which is 0 if there isn't one.
pub fn Sky.shower(self) -> Int {
  claim never panics
  claim result == @grains_at_earth()
  claim (result > 0) == any clump in @dust { crossing(@month)?.place == clump.place }

  here = crossing(@month) else return 0
  @dust.sum(clump => if clump.place == here.place { Int(clump.grains) } else { 0 })
}

// One clump's month. It sets out from `start`, which is where any nudge has put it, and advances to
// `end`. The giant may then fling it, and `pieces` is what's left.
pub data Journey { start: Place, end: Place, is_flung: Bool, pieces: List<Clump> }

pub fn Journey.flung_pieces(self) -> List<Clump> {
  if @is_flung { @pieces } else { [] }
}

pub fn journey(clump: Clump, nudge: Nudge?, giant: Giant) -> Journey {
  claim result.start == start_of(clump.place, nudge)
  claim result.end == result.start.advanced()
  claim result.is_flung == giant.passes(result.start)
  claim total_grains(result.pieces) == clump.grains
  claim if result.is_flung {
    every piece in result.pieces { piece.place.track != result.end.track }
  } else {
    result.pieces == [Clump { place: result.end, grains: clump.grains }]
  }

  claim if result.is_flung {
    is_flung_from(Clump { place: result.end, grains: clump.grains }, result.pieces)
  }

  start = start_of(clump.place, nudge)
  arrived = Clump { place: start.advanced(), grains: clump.grains }
  is_flung = giant.passes(start)
  pieces = if is_flung { fling(arrived) } else { [arrived] }
  Journey { start, end: arrived.place, is_flung, pieces }
}

fn start_of(place: Place, nudge: Nudge?) -> Place {
  claim if nudge?.from != place { result == place }
  claim if nudge is some(made) and made.from == place {
    result == (place.nudged(made.direction) else place)
  }

  claim (Int(result.track) - Int(place.track)).abs() <= 1

  bump = nudge else return place
  if bump.from == place { place.nudged(bump.direction) else place } else { place }
}

// The sky a month later. The nudge, if there is one, comes first.
pub fn Sky.after(self, nudge: Nudge?) -> Sky {
  spec landed = @dust.flat_map(clump => journey(clump, nudge, @giant).pieces)
  claim never panics
  claim result.month == @month.plus(1) and result.giant == @giant.advanced()
  claim every place: Place { grains_at(result.dust, place) == grains_at(landed, place) }
  claim total_grains(result.dust) == total_grains(@dust)

  var pieces = List<Clump>()
  for clump in @dust { pieces.append(journey(clump, nudge, @giant).pieces) }

  Sky(@month.plus(1), @giant.advanced(), pieces)
}

// Where the dust that the giant flings this month will land. Pieces that share a stop are joined.
pub fn Sky.flung_dust(self, nudge: Nudge?) -> List<Clump> {
  claim are_apart(result)
  claim every place: Place {
    grains_at(result, place)
      == @dust.sum(clump => journey(clump, nudge, @giant).grains_flung_to(place))
  }

  var pieces = List<Clump>()
  for done, clump in @dust {
    invariant total_grains(pieces) <= total_grains(@dust[..done])
    invariant every place: Place {
      grains_at(pieces, place)
        == @dust[..done].sum(it => journey(it, nudge, @giant).grains_flung_to(place))
    }

    pieces.append(journey(clump, nudge, @giant).flung_pieces())
  }

  gather(pieces)
}

spec fn Journey.grains_flung_to(self, place: Place) -> Int {
  if @is_flung { grains_at(@pieces, place) } else { 0 }
}

// The positions that the tests of the chart's layout share.
import ../picture/marks { Marks }
import ../rules/dust { Clump }
import ../rules/helpers { clump_at }
import ../rules/sky { Nudge, Sky }
import ../rules/solver { possible_nudges }
import ../rules/tracks { Place, Track }

// One month, with the clump that's picked in it and how that's aimed.
pub data Pick { sky: Sky, selected: Place?, nudge: Nudge? }

pub fn Pick.marks(self) -> Marks { Marks(@sky, @selected, @nudge) }

// All that a player can pick and aim.
pub fn picks_in(now: Sky) -> List<Pick> {
  [Pick { sky: now, selected: none, nudge: none }]
    + now.dust.map(clump => Pick { sky: now, selected: clump.place, nudge: none })
    + possible_nudges(now).map(nudge => Pick { sky: now, selected: nudge.from, nudge })
}

// One of the three stops on a track that are nearest to some bearing.
pub data Spot { track: Track, along: Int, grains: Int } where -1 <= along <= 1 and 1 <= grains <= 24

pub fn crowd_at(around: Place, spots: [Spot]) -> List<Clump> {
  // No sky has more than this many grains, which are shared out until they run out.
  var grains_left = 24, dust = List<Clump>()
  for index, spot in spots {
    grains = min(spot.grains, grains_left - (spots.size - 1 - index))
    grains_left -= grains
    stop = (around.alongside(spot.track).stop + spot.along).floor_mod(spot.track.length)
    dust.push(clump_at(spot.track, stop, grains))
  }

  dust
}

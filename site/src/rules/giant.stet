// The giant planet circles outside the dust and the other way round, so it meets the dust head on.
// Its pull reaches the two outer tracks.
import ./dust { Clump, total_grains }
import ./tracks { Place, Track, full_turn, separation }

pub const track_length = 30
pub const steps = 2

// A clump with at least this many grains splits when it's flung.
pub const large_clump = 4

const stop_width = full_turn / track_length

pub data Giant { stop: Int } where 0 <= stop < track_length

pub fn Giant.advanced(self) -> Giant {
  claim result.stop == @stop + steps or result.stop == @stop + steps - track_length

  Giant { stop: (@stop + steps) % track_length }
}

// Its stops are numbered in its own direction, so its bearing falls as it advances.
pub fn Giant.bearing(self) -> Int { (full_turn - @stop * stop_width) % full_turn }

pub fn reaches(track: Track) -> Bool {
  claim result == (Int(track) >= Track.all.size - 2)

  track is :steady | :slow
}

// Whether dust that sets out from `place` meets the giant this month. That includes the stop that
// the giant is already beside, or else a nudge could hop a clump past it.
pub fn Giant.passes(self, place: Place) -> Bool {
  claim if result { place.track is :steady | :slow }

  width = place.track.stop_width()
  closing_speed = place.track.steps * width + steps * stop_width
  gap = (@bearing() - place.bearing()).floor_mod(full_turn)
  reaches(place.track) and (gap <= closing_speed or 2 * (full_turn - gap) <= width)
}

// The whole rule for a fling, which leaves one choice of `pieces`. The clump, or its larger half,
// lands two tracks inward, and each piece on the stop alongside the one that it was flung from.
pub spec fn is_flung_from(clump: Clump, pieces: [Clump]) -> Bool {
  is_shared_fairly = match pieces {
    [whole] => clump.grains < 4 and whole.grains == clump.grains
    [larger, lesser] => clump.grains >= 4
      and larger.grains + lesser.grains == clump.grains
      and 0 <= larger.grains - lesser.grains <= 1
      and larger.place.track != lesser.place.track
    else => false
  }

  is_shared_fairly
    and Int(pieces[0].place.track) == Int(clump.place.track) - 2
    and every piece in pieces {
      piece.place.track is :swift | :brisk
        and piece.place == clump.place.alongside(piece.place.track)
    }
}

// Throws a clump two tracks inward. A large one breaks in half, and the lesser half lands on the
// other inner track.
pub fn fling(clump: Clump) -> List<Clump> {
  require reaches(clump.place.track)
  claim is_flung_from(clump, result)

  (main_track, other_track) = landing_tracks(clump.place.track)
  landing = clump.place.alongside(main_track)
  if clump.grains < large_clump { return [Clump { place: landing, grains: clump.grains }] }

  half = clump.grains / 2
  [
    Clump { place: landing, grains: clump.grains - half },
    Clump { place: clump.place.alongside(other_track), grains: half },
  ]
}

fn landing_tracks(from: Track) -> (Track, Track) {
  if from == :slow { (:brisk, :swift) } else { (:swift, :brisk) }
}

// How far dust has still to go before it's level with the giant.
spec fn distance_to_go(place: Place, giant: Giant) -> Int {
  (giant.bearing() - place.bearing()).floor_mod(full_turn)
}

// The two are always closing, so the distance to go only grows when they've gone by each other.
// That never happens unnoticed, even to a clump that has just been nudged to `track`.
pub proof fn nothing_slips_past(giant: Giant, place: Place, track: Track) {
  spec start = place.alongside(track)
  spec went_by = distance_to_go(start.advanced(), giant.advanced()) > distance_to_go(place, giant)
  claim if track is :steady | :slow and went_by { giant.passes(start) }
}

// Nor is dust flung by a giant that it never comes within half a stop of.
pub proof fn nothing_is_flung_from_afar(giant: Giant, place: Place) {
  spec before = distance_to_go(place, giant)
  spec after = distance_to_go(place.advanced(), giant.advanced())
  spec starts_beside = 2 * (full_turn - before) <= place.track.stop_width()
  claim if giant.passes(place) { after > before or after == 0 or starts_beside }
}

// Those two leave open the dust that starts the month beside the giant, or ends it level.
pub proof fn a_near_miss_is_a_pass(giant: Giant, place: Place) {
  spec starts_beside = 2 * separation(place.bearing(), giant.bearing()) <= place.track.stop_width()
  spec ends_level = place.advanced().bearing() == giant.advanced().bearing()
  claim if place.track is :steady | :slow and (starts_beside or ends_level) { giant.passes(place) }
}

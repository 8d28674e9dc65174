// The four tracks that dust travels on. They lie one inside another, like the lanes of a stadium,
// so each touches its neighbors all the way round.
import json { Json }

// A track has `length` stops, and whatever is on it advances `steps` of them each month.
pub table Track | title: Str | length: Int | steps: Int {
  swift         | "Swift"    | 10          | 3
  brisk         | "Brisk"    | 14          | 2
  steady        | "Steady"   | 20          | 2
  slow          | "Slow"     | 24          | 1
}

pub Track is Json

pub type Direction = inward | outward
pub Direction is Json

pub table neighbor(track: Track, direction: Direction) -> Track? {
  :swift  | :outward => :brisk
  :brisk  | :outward => :steady
  :steady | :outward => :slow
  :slow   | :inward  => :steady
  :steady | :inward  => :brisk
  :brisk  | :inward  => :swift
  _       | _        => none
}

// A bearing says how far round a body is, whichever track it's on. Every track's length divides a
// full turn, so bearings are whole numbers, and no rule depends on rounding a float.
pub const full_turn = 840

// The part of a full turn that one stop takes up.
pub fn Track.stop_width(self) -> Int {
  claim result * @length == full_turn

  full_turn / @length
}

pub data Place { track: Track, stop: Int } where 0 <= stop < track.length
pub Place is Json

pub fn Place.bearing(self) -> Int { @stop * @track.stop_width() }

// Where dust that's here will be in a month, if nothing disturbs it.
pub fn Place.advanced(self) -> Place {
  claim result.track == @track
  claim result.stop == @stop + @track.steps or result.stop == @stop + @track.steps - @track.length

  Place { track: @track, stop: (@stop + @track.steps) % @track.length }
}

// The stop on `track` that lies alongside this one. Of two that are equally near, it's the one
// ahead.
pub fn Place.alongside(self, track: Track) -> Place {
  claim result.track == track
  claim 2 * separation(result.bearing(), @bearing()) <= track.stop_width()

  // The same without bearings: it's as far round its track as this is, with a half rounded up.
  claim result.stop
    == (2 * @stop * track.length + @track.length) / (2 * @track.length) % track.length

  width = track.stop_width()
  Place { track, stop: (@bearing() + width / 2) / width % track.length }
}

// Where a nudge puts dust that's here, or none if there's no track on that side.
pub fn Place.nudged(self, direction: Direction) -> Place? {
  spec wanted = Int(@track) + (if direction == :outward { 1 } else { -1 })
  claim (result is not none) == (0 <= wanted < Track.all.size)
  claim if result is some(place) {
    Int(place.track) == wanted and place == @alongside(place.track)
  }

  @alongside(try neighbor(@track, direction))
}

// How far apart two bearings are, the shorter way round.
pub spec fn separation(a: Int, b: Int) -> Int { min((a - b).abs(), full_turn - (a - b).abs()) }

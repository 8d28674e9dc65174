// The stars and the level, which are remembered between visits.
import json { Json }
import ./levels { LevelNumber }

pub type Stars = Int where 1 <= it <= 3

pub data Progress { level: LevelNumber = 1, stars: Map<Int, Stars> = Map() }
pub Progress is Json

pub fn stars_for(nudges: Int, par: Int) -> Stars {
  claim (result == 3) == (nudges <= par) and (result == 1) == (nudges > par + 2)

  if nudges <= par { 3 } else if nudges - par <= 2 { 2 } else { 1 }
}

// It's 0 for a level that hasn't been won.
pub fn Progress.stars_on(self, level: Int) -> Int { @stars.get(level) else 0 }

pub fn Progress.record_win(edit self, level: Int, stars: Stars) {
  claim @stars_on(level) == max(old @stars_on(level), stars)
  claim every other: Int {
    if other != level { @stars_on(other) == (old self).stars_on(other) }
  }

  if stars > @stars_on(level) { @stars[level] = stars }
}

pub fn Progress.next_uncharted(self) -> LevelNumber {
  var level = levels.charted.size + 1
  while @stars.has(level) { level += 1 }
  level
}

import ./dust { Grains }
import ./earth { Month }
import ./sky { Sky }

// A shower of at least `grains`, which is due `turn` months after the puzzle starts.
pub data Night { turn: Size, grains: Grains }

pub data Puzzle { start: Sky, nights: List<Night> }
  where nights.size == 3 and 0 < nights[0].turn < nights[1].turn < nights[2].turn

pub fn Puzzle.last_turn(self) -> Size { @nights[2].turn }

// Which of the three nights falls on this turn.
pub fn Puzzle.night_on(self, turn: Int) -> Int? { @nights.find_where(night => night.turn == turn) }

pub fn Puzzle.month_on(self, turn: Size) -> Month { @start.month.plus(turn) }

// The puzzles, in the order that they're played. The first are chosen to teach one idea each, and
// after those they're made up without end.
import ./dust { Clump, Grains }
import ./game { Game, is_par }
import ./generator { generate }
import ./giant { Giant }
import ./puzzle { Night, Puzzle }
import ./sky { Sky }
import ./solver { solve }
import ./tracks { Place, Track }

pub type LevelNumber = Int where it >= 1

// The page calls a level a sky, but the code's `Sky` is just one month of it. `par` is the fewest
// nudges that can win.
pub data Level { title: Text, advice: Text, par: Int, puzzle: Puzzle }

pub fn numbered(number: LevelNumber) -> Level {
  claim if number <= charted.size {
    result == charted[number - 1]
  } else {
    is_par(result.puzzle, result.par)
  }

  // No month comes round twice, so its name is enough to tell a turn by.
  claim result.puzzle.last_turn() < 12

  if number <= charted.size { return charted[number - 1] }
  par = if number % 2 == 1 { 3 } else { 4 }
  Level {
    title: title_of(number),
    advice: "Nobody has charted this sky, but there is a way to keep all three nights.",
    par,
    puzzle: generate(number, 3, par),
  }
}

// This is much quicker than making up the level.
pub fn title_of(number: LevelNumber) -> Text { charted.get(number - 1)?.title else "Uncharted" }

fn Level.has_true_par(self) -> Bool {
  claim if result { is_par(@puzzle, @par) }

  solve(Game(@puzzle), @par)?.nudge_count() == @par
}

// The prover can't run a search, so the build solves each charted level for it.
const are_charted_pars_true = charted.all(level => level.has_true_par())

pub proof fn each_charted_par_is_true() { claim are_charted_pars_true }

fn clump(track: Track, stop: Int, grains: Grains) -> Clump {
  Clump { place: Place { track, stop }, grains }
}

fn night(turn: Size, grains: Grains) -> Night { Night { turn, grains } }

pub const charted: List<Level> = [
  Level {
    title: "First Light",
    advice: "You've promised three friends a meteor shower. Dust in a dashed ring will meet Earth on that color's night, so drag the clump of 3 into the pink ring.",
    par: 1,
    puzzle: Puzzle {
      start: Sky(:april, Giant { stop: 4 }, [
        clump(:steady, 1, 3), clump(:brisk, 11, 5), clump(:swift, 1, 8),
      ]),
      nights: [night(1, 3), night(3, 5), night(4, 8)],
    },
  },
  Level {
    title: "Worth the Wait",
    advice: "Waiting costs nothing. Let months go by until the clump of 5 is beside the green ring.",
    par: 1,
    puzzle: Puzzle {
      start: Sky(:august, Giant { stop: 16 }, [
        clump(:swift, 8, 2), clump(:swift, 9, 5), clump(:slow, 16, 3),
      ]),
      nights: [night(3, 2), night(4, 5), night(6, 3)],
    },
  },
  Level {
    title: "Change of Pace",
    advice: "A shower doesn't use its dust up. Send February's clump on to June.",
    par: 2,
    puzzle: Puzzle {
      start: Sky(:december, Giant { stop: 6 }, [clump(:swift, 3, 6), clump(:slow, 20, 5)]),
      nights: [night(2, 5), night(6, 5), night(7, 6)],
    },
  },
  Level {
    title: "Two for One",
    advice: "One clump can't be in two places, unless the giant splits it. Steer it into the giant's path.",
    par: 1,
    puzzle: Puzzle {
      start: Sky(:may, Giant { stop: 3 }, [clump(:brisk, 13, 6)]),
      nights: [night(2, 6), night(6, 3), night(7, 3)],
    },
  },
  Level {
    title: "Slingshot",
    advice: "Dust that the giant flings can land right on a crossing.",
    par: 2,
    puzzle: Puzzle {
      start: Sky(:february, Giant { stop: 14 }, [clump(:brisk, 4, 5), clump(:steady, 15, 5)]),
      nights: [night(4, 5), night(5, 3), night(6, 5)],
    },
  },
  Level {
    title: "Hat Trick",
    advice: "One small clump, and three months running. The giant is on your side.",
    par: 3,
    puzzle: Puzzle {
      start: Sky(:march, Giant { stop: 16 }, [clump(:brisk, 11, 3)]),
      nights: [night(3, 3), night(4, 3), night(5, 3)],
    },
  },
  Level {
    title: "Snowball",
    advice: "Clumps that end a month on the same stop stick together.",
    par: 2,
    puzzle: Puzzle {
      start: Sky(:may, Giant { stop: 1 }, [clump(:brisk, 13, 7), clump(:swift, 5, 2)]),
      nights: [night(2, 7), night(6, 4), night(7, 5)],
    },
  },
  Level {
    title: "Fellow Traveler",
    advice: "Two grains have to keep Earth company for half a year.",
    par: 3,
    puzzle: Puzzle {
      start: Sky(:december, Giant { stop: 8 }, [clump(:slow, 20, 2)]),
      nights: [night(2, 2), night(5, 2), night(8, 2)],
    },
  },
  Level {
    title: "Rush Hour",
    advice: "The giant is nearly on top of you. Think about December before it's too late.",
    par: 3,
    puzzle: Puzzle {
      start: Sky(:april, Giant { stop: 7 }, [
        clump(:slow, 17, 7), clump(:swift, 2, 3), clump(:steady, 18, 6),
      ]),
      nights: [night(2, 6), night(3, 3), night(8, 4)],
    },
  },
  Level {
    title: "Short Notice",
    advice: "There are only four months, and not one to spare.",
    par: 4,
    puzzle: Puzzle {
      start: Sky(:april, Giant { stop: 19 }, [clump(:slow, 0, 5), clump(:swift, 7, 8)]),
      nights: [night(2, 5), night(3, 3), night(4, 4)],
    },
  },
  Level {
    title: "Baker's Dozen",
    advice: "No clump is big enough for November. Build one.",
    par: 4,
    puzzle: Puzzle {
      start: Sky(:may, Giant { stop: 18 }, [
        clump(:brisk, 13, 7), clump(:brisk, 5, 8), clump(:swift, 9, 5),
      ]),
      nights: [night(3, 4), night(6, 13), night(7, 3)],
    },
  },
  Level {
    title: "The Great Storm",
    advice: "Bring every grain in the sky to one night, and then give two encores.",
    par: 5,
    puzzle: Puzzle {
      start: Sky(:february, Giant { stop: 11 }, [clump(:swift, 9, 4), clump(:brisk, 3, 12)]),
      nights: [night(5, 16), night(6, 8), night(10, 8)],
    },
  },
]

// Why the search misses no win: it only gives up on a position that no won game goes through.
part of solver

// Every win that has this sky on this turn goes on to take more than that many nudges.
spec fn is_dead_end(puzzle: Puzzle, turn: Int, sky: Sky, nudges: Int) -> Bool {
  opaque

  every rival: Game { not wins_through(rival, puzzle, turn, sky, nudges) }
}

spec fn wins_through(rival: Game, puzzle: Puzzle, turn: Int, sky: Sky, nudges: Int) -> Bool {
  opaque

  rival.puzzle == puzzle
    and rival.outcome() == :won
    and 0 <= turn <= rival.turn()
    and replayed(puzzle.start, rival.moves, turn) == sky
    and rival.moves[turn..].count(move => move is not none) <= nudges
}

spec fn leads_nowhere(puzzle: Puzzle, turn: Int, sky: Sky, nudges: Int, move: Nudge?) -> Bool {
  is_dead_end(puzzle, turn + 1, sky.after(move), if move is none { nudges } else { nudges - 1 })
}

spec fn is_open(sky: Sky, nudges: Int, move: Nudge?) -> Bool {
  if move is some(nudge) { nudges > 0 and sky.allows(nudge) }
}

proof fn a_missed_night_is_a_dead_end(puzzle: Puzzle, turn: Size, sky: Sky, nudges: Int) {
  spec is_missed = any night in puzzle.nights {
    night.turn == turn and sky.grains_at_earth() < night.grains
  }

  claim if is_missed { is_dead_end(puzzle, turn, sky, nudges) }
}

proof fn no_move_leads_out(puzzle: Puzzle, turn: Size, sky: Sky, nudges: Int) {
  require turn < puzzle.last_turn()
  require every move: Nudge? {
    if is_open(sky, nudges, move) { leads_nowhere(puzzle, turn, sky, nudges, move) }
  }

  claim is_dead_end(puzzle, turn, sky, nudges)

  prove every rival: Game { not wins_through(rival, puzzle, turn, sky, nudges) } by {
    a_win_goes_on(rival, puzzle, turn, sky, nudges)
  }
}

proof fn a_win_goes_on(rival: Game, puzzle: Puzzle, turn: Size, sky: Sky, nudges: Int) {
  require turn < puzzle.last_turn() and wins_through(rival, puzzle, turn, sky, nudges)
  claim turn < rival.turn()
  claim is_open(sky, nudges, rival.moves[turn])
  claim not leads_nowhere(puzzle, turn, sky, nudges, rival.moves[turn])

  // The same win goes through the next position, with the nudges that its move leaves.
  next = rival.moves[turn]
  left = if next is none { nudges } else { nudges - 1 }
  prove rival.moves[turn + 1..].count(move => move is not none) <= left
}

proof fn no_win_from_a_dead_end(game: Game, nudges: Int) {
  require is_dead_end(game.puzzle, game.turn(), game.sky(), nudges)
  claim cannot_win(game, nudges)

  prove every rival: Game { not wins_from(game, rival, nudges) } by {
    a_win_goes_through(game, rival, nudges)
  }
}

proof fn a_win_goes_through(game: Game, rival: Game, nudges: Int) {
  require wins_from(game, rival, nudges)
  claim wins_through(rival, game.puzzle, game.turn(), game.sky(), nudges)

  the_past_stands(game, rival, game.turn())
}

pub proof fn no_win_after_a_miss(game: Game, nudges: Int) {
  claim if game.outcome() is :missed(_) { cannot_win(game, nudges) }

  if game.outcome() is :missed(_) {
    prove every rival: Game { not wins_from(game, rival, nudges) } by {
      a_miss_is_final(game, rival)
    }
  }
}

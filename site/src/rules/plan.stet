// A game, and the nudges that are planned for the months that it has still to play.
import ./game { Game, replayed }
import ./sky { Nudge }

// `nudges` has a place for each month before the last night's. It begins with the moves that have
// been made, so going back is all that it takes to turn those into planned ones.
pub type Plan { pub readonly game: Game, pub readonly nudges: List<Nudge?> }
  claim @nudges.size == @game.puzzle.last_turn() and @game.moves.is_prefix_of(@nudges)

pub fn Plan.new(take game: Game) -> Plan {
  claim result.game == game
  claim every nudge in result.nudges[game.turn()..] { nudge is none }

  waits: List<Nudge?> = List.filled(game.puzzle.last_turn() - game.turn(), none)
  Plan { nudges: game.moves + waits, game }
}

// The nudge that's planned for a month, even if it's idle.
pub fn Plan.nudge_on(self, turn: Size) -> Nudge? {
  if turn < @game.turn() { none } else { try @nudges.get(turn) }
}

// Each month has its nudge if that month's sky allows it, and is otherwise a wait.
pub spec fn Plan.is_followed_by(self, game: Game) -> Bool {
  game.puzzle == @game.puzzle and every turn, move in game.moves {
    move == replayed(game.puzzle.start, game.moves, turn).move_for(@nudges[turn])
  }
}

// The game as the plan would leave it on the last night, even if it would miss an earlier one.
pub fn Plan.forecast(self) -> Game {
  claim @is_followed_by(result) and result.turn() == @nudges.size
  claim identical(result.puzzle, @game.puzzle) and @game.moves.is_prefix_of(result.moves)

  var game = @game
  for turn in @game.turn()..@nudges.size { game.imagine(@nudges[turn]) }
  game
}

// The game as it would stand in one month, if the plan were played up to there.
pub fn Plan.played_to(self, turn: Size) -> Game {
  claim identical(result.puzzle, @game.puzzle)
  claim result.moves == @forecast().moves[..min(turn, @nudges.size)]
  claim @is_followed_by(result)
  claim if turn == @game.turn() { result == @game }

  var game = @forecast()
  game.rewind(turn)
  prove every month in 0..game.turn() {
    replayed(game.puzzle.start, game.moves, month)
      == replayed(game.puzzle.start, @forecast().moves, month)
  }

  game
}

// This leaves out the idle ones.
pub fn Plan.planned_count(self) -> Int {
  claim result == @forecast().moves[@game.turn()..].count(move => move is not none)

  @forecast().nudge_count() - @game.nudge_count()
}

// Replaces the nudge that's planned for one month.
pub fn Plan.set(edit self, turn: Size, nudge: Nudge?) {
  require @game.turn() <= turn < @nudges.size
  claim identical(@game, old @game)
  claim every month, planned in @nudges {
    planned == (if month == turn { nudge } else { (old @nudges)[month] })
  }

  @nudges[turn] = nudge
}

// Plays this month with its planned nudge, or drops that if it's idle. Returns false, and changes
// nothing, if the game is over.
pub fn Plan.play(edit self) -> Bool {
  claim result == ((old @game).outcome() == :playing)
  claim if not result { self == old self }
  claim if result { @game.turn() == (old @game).turn() + 1 }
  claim @nudges[@game.turn()..] == (old @nudges)[@game.turn()..]

  // A forecast begins with its game. So this month turns out as it was foreseen, and so will the
  // rest, at the same cost in all.
  claim @forecast() == (old self).forecast()
  claim @game.nudge_count() + @planned_count()
    == (old @game).nudge_count() + (old self).planned_count()

  turn = @game.turn()
  move = @game.sky().move_for(@nudge_on(turn))
  if not @game.play(move) { return false }
  @nudges[turn] = move
  true
}

// Plays the months up to `turn`, but stops at the first promised night on the way. Returns which
// night that is, if its promise was kept.
pub fn Plan.play_toward(edit self, turn: Size) -> Int? {
  require @game.outcome() == :playing and @game.turn() < turn
  spec start = (old @game).turn()

  // It never goes beyond the month that was asked for, nor past a night, and only a night stops it
  // short. So asking again from each night comes to every one of them once, in order.
  claim start < @game.turn() <= turn
  claim every night in @game.puzzle.nights { not (start < night.turn < @game.turn()) }
  claim @game.turn() == turn or any night in @game.puzzle.nights { night.turn == @game.turn() }
  claim every index: Int {
    (result == index)
      == (0 <= index < 3 and {
        night = @game.puzzle.nights[index]
        night.turn == @game.turn() and @game.sky().shower() >= night.grains
      })
  }

  // The months turn out as they were foreseen, and the rest are still planned.
  claim @game == (old self).played_to(@game.turn())
  claim @nudges[@game.turn()..] == (old @nudges)[@game.turn()..]
  claim @forecast().moves == (old self).forecast().moves and @game.puzzle == (old @game).puzzle

  while @play() {
    if @game.puzzle.night_on(@game.turn()) is some(index) {
      return if @game.outcome() is :missed(_) { none } else { index }
    }

    if @game.turn() == turn { break }
  }

  none
}

// Takes back every move that was made from `turn` on, and leaves its nudge planned.
pub fn Plan.rewind(edit self, turn: Size) {
  claim @game.moves == (old @game.moves)[..min(turn, old @game.moves.size)]
  claim @nudges == old @nudges and @forecast() == (old self).forecast()

  @game.rewind(turn)
}

// The game that's being played, and the move that's being planned.
import ./rules/game { Game }
import ./rules/levels
import ./rules/sky { Nudge }
import ./rules/tracks { Direction, Place }

pub var level = levels.numbered(1)
pub var game = Game(@level.puzzle)

// A nudge is only a plan until the month advances, so it can be tried against the forecast.
pub var selected: Place? = none
pub var nudge: Nudge? = none

pub live sky = @game.sky()
pub live outcome = @game.outcome()

// The game as it would be after the planned move.
pub live forecast = with_move(@game, @nudge)

fn with_move(take trial: Game, move: Nudge?) -> Game {
  _ = trial.play(move)
  trial
}

pub fn select(place: Place?) {
  @selected = if @outcome == :playing { place } else { none }
  @nudge = none
}

// Plans a nudge for the selected clump, or with none, plans to leave it alone.
pub fn aim(direction: Direction?) {
  @nudge = if direction is some(side) { nudge_toward(side) } else { none }
}

pub fn toggle_aim(direction: Direction) {
  aim(if @nudge?.direction == direction { none } else { direction })
}

pub fn nudge_toward(direction: Direction) -> Nudge? {
  wanted = Nudge { from: try @selected, direction }
  if @sky.allows(wanted) { wanted } else { none }
}

pub fn advance() {
  if @game.play(@nudge) { select(none) }
}

pub fn rewind(turn: Size) {
  @game.rewind(turn)
  select(none)
}

pub fn undo() {
  if @game.turn() > 0 { rewind(@game.turn() - 1) }
}

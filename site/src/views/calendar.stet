// Every month of the puzzle, with the showers that have happened and those that are forecast.
import icons { Icon }
import ../friends { Friend }
import ../session

pub view Calendar() {
  <section class="calendar">
    <h3>"Calendar" <small>"Showers, if you follow your plan"</small></h3>
    <ol>
      for turn in 0..=session.game.puzzle.last_turn() { <Leaf turn={turn}/> }
    </ol>
  </section>
}

view Leaf(turn: Size) {
  live sky = session.forecast.sky_on(turn)
  live friend = session.game.puzzle.night_on(turn).map(index => Friend.all[index])
  live is_past = turn < session.game.turn()

  <li
    class={@friend?.name}
    class.promised={@friend is not none}
    class.past={@is_past}
    class.ahead={session.is_looking_ahead and turn == session.shown_turn}
    aria-current={turn == session.game.turn()}
  >
    <span class="month">{@sky.month.short_title()}</span>
    <span class="shower">
      if @sky.shower() > 0 { <Icon name={icons.sparkles}/> "{@sky.shower()}" } else { "–" }
    </span>
    if session.game.moves.get(turn) is some(some(_)) {
      <span class="nudged" role="img" aria-label="A nudge in {@sky.month.title}"></span>
    }
    if session.plan.nudge_on(turn) is some(planned) {
      is_idle = session.forecast.moves[turn] is none
      kind = if is_idle { "An idle" } else { "A planned" }
      <span
        class="planned"
        class.idle={is_idle}
        role="img"
        aria-label="{kind} nudge {planned.direction.name} in {@sky.month.title}"
      >
        {planned.direction.name}
      </span>
    }
    if @is_past or session.can_look_at(turn) {
      <button
        class="plain"
        aria-label="{if @is_past { "Go back to" } else { "Look at" }} {@sky.month.title}"
        on.click={if @is_past { session.rewind(turn) } else { session.look_at(turn) }}
      >
        if @is_past { <Icon name={icons.undo_2}/> }
      </button>
    }
  </li>
}

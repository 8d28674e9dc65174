// The buttons that plan a move and make it.
import icons { Icon }
import ../input/presses
import ../rules/tracks { Direction }
import ../session
import ./wording { situation }

pub view Controls() {
  live is_untouched = session.game.turn() == 0 and session.plan.nudges.all(it => it is none)

  <section class="controls" aria-label="Your move">
    <MonthShown/>
    <p role="status">{situation()}</p>
    <div class="clumps">
      for index, clump in session.sky.dust key index {
        <button
          class="clump"
          aria-label="Clump of {clump.grains} at {clump.place.track.title} stop {clump.place.stop}"
          aria-pressed={session.selected == clump.place}
          disabled={not session.can_plan}
          on.click={session.select(
            if session.selected == clump.place { none } else { clump.place }
          )}
        >
          "{clump.grains}"
        </button>
      }
    </div>
    <div class="aims">
      <Aim direction={:inward}>"Inward"</Aim>
      <Aim direction={:outward}>"Outward"</Aim>
    </div>
    <div class="onward">
      if session.outcome == :won and session.guest is none {
        <button class="primary" autofocus on.click={session.open_next_level()}>"Next sky"</button>
      } else {
        <MainButton/>
      }
      if session.is_looking_ahead {
        <button id="play-to" on.click={session.play_to_month_shown()}>
          "Play to {session.sky.month.title}"
        </button>
      }
    </div>
    <div class="tools">
      <button class="ghost" disabled={session.game.turn() == 0} on.click={session.undo()}>
        <Icon name={icons.undo_2}/>"Undo"
      </button>
      <button class="ghost" disabled={@is_untouched} on.click={session.start_over()}>
        <Icon name={icons.rotate_ccw}/>"Start over"
      </button>
      <button
        class="ghost"
        disabled={session.shown_game.outcome() == :won}
        on.click={session.ask_for_hint()}
      >
        <Icon name={icons.lightbulb}/>"Hint"
      </button>
      <Look turn={session.shown_turn - 1}><Icon name={icons.chevron_left}/>"Earlier"</Look>
      <Look turn={session.shown_turn + 1}><Icon name={icons.chevron_right}/>"Later"</Look>
    </div>
  </section>
}

view MonthShown() {
  live month = session.sky.month.title

  <p class="month-shown" class.ahead={session.is_looking_ahead} aria-live="polite">
    if session.is_looking_ahead { "Looking ahead to {@month}" } else { "It's {@month}" }
  </p>
}

view Look(turn: Int, children: view()) {
  <button class="ghost" disabled={not session.can_look_at(turn)} on.click={session.look_at(turn)}>
    children()
  </button>
}

view Aim(direction: Direction, children: view()) {
  <button
    aria-pressed={session.nudge?.direction == direction}
    disabled={session.nudge_toward(direction) is none}
    on.click={session.toggle_aim(direction)}
  >
    children()
  </button>
}

// Plays this month, or returns to it from looking ahead.
view MainButton() {
  live next_month = session.sky.month.plus(1).title

  <button
    id="main-button"
    class="primary"
    disabled={session.outcome != :playing}
    on.click={presses.on_main_button()}
  >
    if session.is_looking_ahead {
      <Icon class="back" name={icons.arrow_left}/>
      "Return to {session.game.sky().month.title}"
    } else {
      if session.nudge is none {
        "Wait until {@next_month}"
      } else {
        "Nudge, and go on to {@next_month}"
      }
      <Icon name={icons.arrow_right}/>
    }
  </button>
}

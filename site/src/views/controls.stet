// The buttons that plan a move and make it.
import icons { Icon }
import ../rules/tracks { Direction }
import ../session
import ./wording { situation }

pub view Controls() {
  live is_untouched = session.game.turn() == 0 and session.plan.nudges.all(it => it is none)

  <section class="controls" aria-label="Your move">
    <p role="status">{situation()}</p>
    <div class="choices">
      <div class="clumps">
        for index, clump in session.sky.dust key index {
          <button
            class="clump"
            aria-label="Clump of {clump.grains} at {clump.place.track.title} stop {clump.place.stop}"
            aria-pressed={session.selected == clump.place}
            disabled={not session.can_plan}
            on.click={session.select(
              if session.selected == clump.place { none } else { clump.place }
            )}
          >
            "{clump.grains}"
          </button>
        }
      </div>
      <div class="aims">
        <Aim direction={:inward}>"Inward"</Aim>
        <Aim direction={:outward}>"Outward"</Aim>
      </div>
    </div>
    if session.outcome == :won and session.guest is none {
      <button class="primary" autofocus on.click={session.open_next_level()}>"Next sky"</button>
    } else {
      <Advance/>
    }
    <div class="tools">
      <button class="ghost" disabled={session.game.turn() == 0} on.click={session.undo()}>
        <Icon name={icons.undo_2}/>"Undo"
      </button>
      <button class="ghost" disabled={@is_untouched} on.click={session.start_over()}>
        <Icon name={icons.rotate_ccw}/>"Start over"
      </button>
      <button class="ghost" disabled={session.outcome == :won} on.click={session.ask_for_hint()}>
        <Icon name={icons.lightbulb}/>"Hint"
      </button>
    </div>
  </section>
}

view Aim(direction: Direction, children: view()) {
  <button
    aria-pressed={session.nudge?.direction == direction}
    disabled={session.nudge_toward(direction) is none}
    on.click={session.toggle_aim(direction)}
  >
    children()
  </button>
}

view Advance() {
  live next_month = session.sky.month.plus(1).title

  <button
    id="advance"
    class="primary"
    disabled={session.outcome != :playing}
    on.click={session.advance()}
  >
    if session.nudge is none {
      "Wait until {@next_month}"
    } else {
      "Nudge, and go on to {@next_month}"
    }
    <Icon name={icons.arrow_right}/>
  </button>
}

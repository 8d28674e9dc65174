// The buttons that plan a move and make it.
import icons { Icon }
import ../friends { Friend }
import ../rules/sky { Nudge }
import ../rules/tracks { Direction }
import ../session

pub view Controls() {
  live is_playing = session.outcome == :playing
  live next_month = session.sky.month.plus(1).title

  <section class="controls" aria-label="Your move">
    <p role="status">{situation()}</p>
    <div class="choices">
      for index, clump in session.sky.dust key index {
        <button
          class="clump"
          aria-label="Clump of {clump.grains} at {clump.place.track.title} stop {clump.place.stop}"
          aria-pressed={session.selected == clump.place}
          disabled={not @is_playing}
          on.click={session.select(
            if session.selected == clump.place { none } else { clump.place }
          )}
        >
          "{clump.grains}"
        </button>
      }
      <div class="aims">
        <Aim direction={:inward}>"Inward"</Aim>
        <Aim direction={:outward}>"Outward"</Aim>
      </div>
    </div>
    <button id="advance" class="primary" disabled={not @is_playing} on.click={session.advance()}>
      if session.nudge is none {
        "Wait until {@next_month}"
      } else {
        "Nudge, and go on to {@next_month}"
      }
      <Icon name={icons.arrow_right}/>
    </button>
    <div class="tools">
      <button class="ghost" disabled={session.game.turn() == 0} on.click={session.undo()}>
        <Icon name={icons.undo_2}/>"Undo"
      </button>
      <button class="ghost" disabled={session.game.turn() == 0} on.click={session.rewind(0)}>
        <Icon name={icons.rotate_ccw}/>"Start over"
      </button>
    </div>
  </section>
}

view Aim(direction: Direction, children: view()) {
  <button
    aria-pressed={session.nudge?.direction == direction}
    disabled={session.nudge_toward(direction) is none}
    on.click={session.toggle_aim(direction)}
  >
    children()
  </button>
}

fn situation() -> Text {
  match session.outcome {
    :won => "All three promises are kept."
    :missed(index) => {
      promised = session.game.puzzle.nights[index].grains
      fell = if session.sky.shower() == 0 { "none" } else { "only {session.sky.shower()}" }
      "{Friend.all[index].title} was promised {promised} grains, and {fell} fell. Undo, or pick a month in the calendar to go back to."
    }
    :playing => plan(session.nudge) else "Pick a clump to nudge, or let a month go by."
  }
}

// What the coming month will do to the selected clump.
fn plan(nudge: Nudge?) -> Text? {
  clump = try session.sky.clump_at(try session.selected)
  trip = sky.journey(clump, nudge, session.sky.giant)
  track = trip.start.track
  verb = if nudge is none { "stay on" } else { "move to" }
  fate = match trip.pieces {
    [first, second] => " Then the giant will split it into {first.grains} and {second.grains}."
    [whole] if trip.is_flung =>
      " Then the giant will fling it to the {whole.place.track.title} track."
    else => ""
  }

  "The clump of {clump.grains} will {verb} the {track.title} track, and go {track.steps.with_noun("stop", "stops")}.{fate}"
}

// The sentences that say how the game stands.
import ../friends { Friend }
import ../rules/sky { Nudge }
import ../session

pub fn situation() -> Text {
  match session.outcome {
    :won => verdict()
    :missed(index) => {
      promised = session.game.puzzle.nights[index].grains
      fell = if session.sky.shower() == 0 { "none" } else { "only {session.sky.shower()}" }
      "{Friend.all[index].title} was promised {promised} grains, and {fell} fell. Undo, or pick a month in the calendar to go back to."
    }
    :playing => plan(session.nudge) else "Pick a clump to nudge, or let a month go by."
  }
}

// What the coming month will do to the selected clump.
fn plan(nudge: Nudge?) -> Text? {
  clump = try session.sky.clump_at(try session.selected)
  trip = sky.journey(clump, nudge, session.sky.giant)
  track = trip.start.track
  verb = if nudge is none { "stay on" } else { "move to" }
  fate = match trip.pieces {
    [first, second] => " Then the giant will split it into {first.grains} and {second.grains}."
    [whole] if trip.is_flung =>
      " Then the giant will fling it to the {whole.place.track.title} track."
    else => ""
  }

  "The clump of {clump.grains} will {verb} the {track.title} track, and go {track.steps.with_noun("stop", "stops")}.{fate}"
}

pub fn verdict() -> Text {
  (nudges, par) = (session.game.nudge_count(), session.level.par)
  comparison = if nudges <= par { "It can't be done in fewer." } else { "It can be done in {par}." }
  "Three promises kept, with {nudges.with_noun("nudge", "nudges")}. {comparison}"
}

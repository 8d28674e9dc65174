// The sentences that say how the game stands.
import ../friends { Friend }
import ../rules/hint { Hint }
import ../rules/sky { Nudge }
import ../session

pub fn situation() -> Text {
  if session.hint is some(given) { return explain(given) }
  match session.outcome {
    :won => verdict()
    :missed(index) => {
      promised = session.game.puzzle.nights[index].grains
      fell = if session.sky.shower() == 0 { "none" } else { "only {session.sky.shower()}" }
      "{Friend.all[index].title} was promised {promised.with_noun("grain", "grains")}, and {fell} fell. Undo, or go back in the calendar."
    }
    :playing if session.is_idle => "No dust is here for the planned nudge."
    :playing => describe_selected(session.nudge) else outlook()
  }
}

fn explain(given: Hint) -> Text {
  match given {
    :play(none, 0) => "Just wait. Everything is on course."
    :play(none, left) => "Wait this month. It takes {nudges_text(left)} from here."
    :play(some(nudge), left) => {
      clump = session.sky.clump_at(nudge.from) else panic("a hint only nudges a clump")
      "Nudge the clump of {clump.grains} {nudge.direction.name}, as shown. It takes {nudges_text(left)} from here."
    }
    :go_back(turn) => {
      month = session.game.puzzle.month_on(turn)
      "Par can't be matched from here. Go back to {month.title}."
    }
  }
}

// Points to the first night that still needs work, after the whole plan.
fn outlook() -> Text {
  for index, night in session.game.puzzle.nights {
    if session.forecast.sky_on(night.turn).shower() >= night.grains { continue }
    friend = Friend.all[index].title
    if night.turn <= session.shown_turn {
      month = session.game.puzzle.month_on(night.turn)
      return "{friend}'s night needs more dust. Look at a month before {month.title} to plan for it."
    }

    months = (night.turn - session.shown_turn).with_noun("month", "months")
    return "{friend}'s night is {months} away, and needs more dust. Pick a clump to nudge, or let a month go by."
  }

  "Everything is on course. Let the months go by."
}

// What the coming month will do to the selected clump.
fn describe_selected(nudge: Nudge?) -> Text? {
  clump = try session.sky.clump_at(try session.selected)
  trip = sky.journey(clump, nudge, session.sky.giant)
  track = trip.start.track
  verb = if nudge is none { "stay on" } else { "move to" }
  fate = match trip.pieces {
    [first, second] => " Then the giant will split it into {first.grains} and {second.grains}."
    [whole] if trip.is_flung =>
      " Then the giant will fling it to the {whole.place.track.title} track."
    else => ""
  }

  "The clump of {clump.grains} will {verb} the {track.title} track, and go {track.steps.with_noun("stop", "stops")}.{fate}"
}

pub fn verdict() -> Text {
  (nudges, par) = (session.game.nudge_count(), session.level.par)
  comparison = if nudges <= par { "It can't be done in fewer." } else { "It can be done in {par}." }
  "Three promises kept, with {nudges_text(nudges)}. {comparison}"
}

pub fn nudges_text(count: Int) -> Text { count.with_noun("nudge", "nudges") }

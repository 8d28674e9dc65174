import ../friends { Friend, shower_date }
import ../rules/puzzle { Night }
import ../session

table Standing | title: Str {
  kept         | "Kept"
  missed       | "Missed"
  on_course    | "On course"
  too_faint    | "Too faint"
  off_course   | "No dust due"
}

fn standing_of(night: Night) -> Standing {
  grains = session.forecast.sky_on(night.turn).shower()
  is_enough = grains >= night.grains
  if night.turn <= session.game.turn() {
    return if is_enough { :kept } else { :missed }
  }

  if is_enough { :on_course } else if grains > 0 { :too_faint } else { :off_course }
}

pub view Promises() {
  <ol class="promises" aria-label="Promised nights">
    for index, night in session.game.puzzle.nights key index {
      friend = Friend.all[index]
      standing = standing_of(night)
      <li class="{friend.name} {standing.name}">
        <strong>{shower_date(session.game.puzzle.month_on(night.turn))}</strong>
        <span>"{night.grains}+ grains for {friend.title}"</span>
        <em>{standing.title}</em>
      </li>
    }
  </ol>
}

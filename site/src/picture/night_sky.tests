import test_tabs { BrowserTab, css, wait }
import ../helpers/steps {
  close_shower, open_game, open_storm_plan, plan_first_nudge, play_and_watch, play_to,
}

// Whether the canvas is lit along each bright trail of a still shower of that strength.
fn shows(tab: BrowserTab, month: Month, grains: Int) -> Bool {
  box = tab.bounding_box(css("#meteors"))
  scale = box.height / height
  shower(month, grains, box.width / scale, 0.0)
    .filter(meteor => 0.25 < meteor.age < 0.7)
    .map(meteor => meteor.from.toward(meteor.to, 0.5) * scale)
    .filter(at => 0.0 < at.x < box.width and at.y > 0.0)
    .all(at => tab.color_at(css("#meteors"), at.x, at.y).a > 0)
}

test "the night sky has the meteors of that night's strength" with test_tabs {
  tab = open_game()
  tab.set_reduced_motion(true)
  plan_first_nudge(tab)
  play_and_watch(tab)
  expect shows(tab, :may, 3) and not shows(tab, :may, 8)
  close_shower(tab)
  play_and_watch(tab, months: 3)
  expect shows(tab, :august, 8) and not shows(tab, :august, 16)
}

// The friends on the hill who have a hand above their head.
fn cheering(tab: BrowserTab) -> List<Friend> {
  foreground = css("#meteors + canvas")
  box = tab.bounding_box(foreground)
  scale = box.height / height
  Friend.all.filter(friend => {
    x = box.width / 2.0 + (-58.4 + 33.0 * F64(Int(friend))) * scale
    found = tab.color_at(foreground, x, 398.0 * scale)
    found.a == 255 and found.b < 20
  })
}

// The browser dithers a gradient, so this is the month's color that the horizon is nearest to.
fn glow(tab: BrowserTab) -> Color? {
  found = tab.color_at(css("#night-sky"), 5.0, tab.bounding_box(css("#night-sky")).height - 5.0)
  Month.all.map(horizon_color).min_by(it => (it.red - found.r).abs() + (it.green - found.g).abs())
}

test "a shower that follows straight on from another has its own friend, sky and meteors"
    with test_tabs {
  set_time_limit(120s)
  tab = open_storm_plan()
  play_to(tab, "December")
  nights: List<(Friend, Month, Int)> = [
    (:mira, :july, 16), (:theo, :august, 8), (:juno, :december, 8),
  ]
  for (friend, month, grains) in nights {
    wait(400ms)
    expect cheering(tab) == [friend]
    expect shows(tab, month, grains) and not shows(tab, month, 2 * grains)
    expect glow(tab) == horizon_color(month)
    close_shower(tab)
  }
}

import test_tabs { BrowserTab, css }
import ../playing { advance, open_game, pass_months, plan_first_nudge }

// Whether the canvas is lit along each bright trail of a still shower of that strength.
fn shows(tab: BrowserTab, month: Month, grains: Int) -> Bool {
  box = tab.bounding_box(css("#meteors"))
  scale = box.height / height
  shower(month, grains, box.width / scale, 0.0)
    .filter(meteor => 0.25 < meteor.age < 0.7)
    .map(meteor => meteor.from.toward(meteor.to, 0.5) * scale)
    .filter(at => 0.0 < at.x < box.width and at.y > 0.0)
    .all(at => tab.color_at(css("#meteors"), at.x, at.y).a > 0)
}

test "the night sky has the meteors of that night's strength" with test_tabs {
  tab = open_game()
  tab.set_reduced_motion(true)
  plan_first_nudge(tab)
  advance(tab)
  expect shows(tab, :may, 3) and not shows(tab, :may, 8)
  pass_months(tab, 3)
  expect shows(tab, :august, 8) and not shows(tab, :august, 16)
}

import test_tabs { css, wait }
import ../helpers/steps {
  advance, choose_sky, close_shower, month_shown, open_game, plan_first_nudge, standings, status,
  this_month,
}

with test_tabs

test "each kept promise plays out in the night sky, and other months don't" {
  tab = open_game()
  plan_first_nudge(tab)
  advance(tab)
  expect tab.is_visible("The Eta Aquariids, May 6")
  expect tab.is_visible("Earth runs through 3 grains of comet dust.")
  expect tab.color_at(css("#night-sky"), 5.0, 5.0).a == 255
  tab.click("Back to the chart")
  expect standings(tab) == ["Kept", "On course", "On course"]
  expect status(tab) == "Everything is on course. Let the months go by."
  advance(tab)
  expect not tab.is_visible(css("#night-sky"))
  advance(tab)
  expect tab.is_visible("The Capricornids, July 30") and tab.has_text(css(".remark"), "Theo")
  expect tab.is_visible("Earth runs through 5 grains of comet dust.")
  tab.press("escape")
  expect not tab.is_visible(css("#night-sky"))
}

test "a missed night has no show" {
  tab = open_game()
  advance(tab)
  expect not tab.is_visible(css("#night-sky"))
}

test "hurrying through the months doesn't skip a shower" {
  tab = open_game()
  plan_first_nudge(tab)
  for _ in 0..3 { tab.click(css("#advance")) }
  wait(2s)
  expect tab.is_visible(css("#night-sky"))
  tab.click("Back to the chart")
  expect this_month(tab) == "May"
}

test "a shower that's undone on its way never opens" {
  tab = open_game()
  plan_first_nudge(tab)
  tab.click(css("#advance"))
  tab.click("Undo")
  wait(2s)
  expect not tab.is_visible(css("#night-sky")) and this_month(tab) == "Apr"
}

test "asking for less motion while a month plays out doesn't lose the next month's shower" {
  tab = open_game()
  choose_sky(tab, 2)
  for _ in 0..2 { tab.click(css("#advance")) }
  tab.set_reduced_motion(true)
  tab.click(css("#advance"))
  wait(2s)
  expect tab.is_visible(css("#night-sky"))
}

test "the night sky gives way to a next sky that starts in a month with no crossing" {
  set_time_limit(120s)
  tab = open_game()
  tab.set_reduced_motion(true)
  choose_sky(tab, 5)
  for _ in 0..6 {
    if tab.is_visible("Back to the chart") { close_shower(tab) }
    for key in ["h", "n"] { tab.press(key) }
  }

  expect tab.is_visible("The Perseids, August 12")
  tab.click("Next sky")
  wait(1s)
  expect tab.is_visible("6. Hat Trick") and this_month(tab) == "Mar"
}

test "looking ahead while a month plays out still shows that month's shower" {
  tab = open_game()
  plan_first_nudge(tab)
  for key in ["n", "]"] { tab.press(key) }
  expect tab.is_visible("The Eta Aquariids, May 6")
  expect tab.is_visible("Earth runs through 3 grains of comet dust.")
  tab.click("Back to the chart")
  expect month_shown(tab) == "Looking ahead to June"
}

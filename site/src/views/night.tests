import test_tabs { css, wait }
import ../helpers/steps {
  choose_sky, close_any_shower, close_shower, month_shown, open_game, open_sized, plan_each,
  plan_first_nudge, play_and_watch, play_to, press_main_button, standings, status, this_month,
}

with test_tabs

test "each kept promise plays out in the night sky, and other months don't" {
  tab = open_game()
  plan_first_nudge(tab)
  play_and_watch(tab)
  expect tab.is_visible("The Eta Aquariids, May 6")
  expect tab.is_visible("Earth runs through 3 grains of comet dust.")
  expect tab.color_at(css("#night-sky"), 5.0, 5.0).a == 255
  close_shower(tab)
  expect standings(tab) == ["Kept", "On course", "On course"]
  expect status(tab) == "Everything is on course. Let the months go by."
  play_and_watch(tab)
  expect not tab.is_visible(css("#night-sky"))
  play_and_watch(tab)
  expect tab.is_visible("The Capricornids, July 30") and tab.has_text(css(".remark"), "Theo")
  expect tab.is_visible("Earth runs through 5 grains of comet dust.")
  tab.press("escape")
  expect not tab.is_visible(css("#night-sky"))
}

test "a missed night has no show" {
  tab = open_game()
  play_and_watch(tab)
  expect not tab.is_visible(css("#night-sky"))
}

test "hurrying through the months doesn't skip a shower" {
  tab = open_game()
  plan_first_nudge(tab)
  for _ in 0..3 { press_main_button(tab) }
  wait(2s)
  expect tab.is_visible(css("#night-sky"))
  close_shower(tab)
  expect this_month(tab) == "May"
}

test "a shower that's undone on its way never opens" {
  tab = open_game()
  plan_first_nudge(tab)
  press_main_button(tab)
  tab.click("Undo")
  wait(2s)
  expect not tab.is_visible(css("#night-sky")) and this_month(tab) == "Apr"
}

test "asking for less motion while a month plays out doesn't lose the next month's shower" {
  tab = open_game()
  choose_sky(tab, 2)
  for _ in 0..2 { press_main_button(tab) }
  tab.set_reduced_motion(true)
  press_main_button(tab)
  wait(2s)
  expect tab.is_visible(css("#night-sky"))
}

test "the night sky gives way to a next sky that starts in a month with no crossing" {
  set_time_limit(120s)
  tab = open_game()
  tab.set_reduced_motion(true)
  choose_sky(tab, 5)
  for _ in 0..6 {
    close_any_shower(tab)
    for key in ["h", "n"] { tab.press(key) }
  }

  expect tab.is_visible("The Perseids, August 12")
  tab.click("Next sky")
  wait(1s)
  expect tab.is_visible("6. Hat Trick") and this_month(tab) == "Mar"
}

test "looking ahead while a month plays out still shows that month's shower" {
  tab = open_game()
  plan_first_nudge(tab)
  for key in ["n", "]"] { tab.press(key) }
  expect tab.is_visible("The Eta Aquariids, May 6")
  expect tab.is_visible("Earth runs through 3 grains of comet dust.")
  close_shower(tab)
  expect month_shown(tab) == "Looking ahead to June"
}

test "each friend's remark suits their shower, and three nudges over par earn one star" {
  set_time_limit(120s)
  tab = open_sized(1280, 800, false, 1)
  plan_each(tab, [
    ("April", "3 at Steady stop 1", "Outward"),
    ("May", "3 at Slow stop 2", "Inward"),
    ("June", "3 at Steady stop 4", "Inward"),
    ("July", "3 at Brisk stop 5", "Inward"),
  ])

  play_to(tab, "August")
  expect tab.is_visible("“There! And another, over the pines!” says Mira.")
  close_shower(tab)
  expect tab.is_visible("“Once was luck. How are you doing this?” says Theo.")
  close_shower(tab)
  expect tab.is_visible("“The whole sky is falling! Same time next year?” says Juno.")
  expect tab.count(css(".verdict .earned")) == 1
  expect tab.is_visible("Three promises kept, with 4 nudges. It can be done in 1.")
  close_shower(tab)
  tab.click("Skies")
  expect tab.is_visible("Sky 1, First Light, 1 of 3 stars")
}

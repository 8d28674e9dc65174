import test_tabs { css, role, wait }
import ./helpers/pixels { stop_point }
import ./helpers/pointers { mouse }
import ./helpers/steps {
  choose_sky, close_shower, month_shown, open_game, plan_first_nudge, play_and_watch, play_to,
  score, showers, standings, status, this_month,
}

with test_tabs

test "the first screen has the promises and the forecast" {
  tab = open_game()
  expect tab.texts(css(".promises strong")) == ["May 6", "July 30", "August 12"]
  expect tab.texts(css(".promises span"))
    == ["3+ grains for Mira", "5+ grains for Theo", "8+ grains for Juno"]
  expect standings(tab) == ["No dust due", "On course", "On course"]
  expect tab.texts(css(".calendar .month")) == ["Apr", "May", "Jun", "Jul", "Aug"]
  expect tab.texts(css(".promised .month")) == ["May", "Jul", "Aug"]
  expect showers(tab) == "– – – 5 8" and this_month(tab) == "Apr"
  expect tab.is_disabled("Inward") and tab.is_disabled("Undo")
  expect status(tab).starts_with("Mira's night is 1 month away, and needs more dust.")
}

test "the first sky is won as README.md shows" {
  set_time_limit(120s)
  tab = open_game()
  expect tab.is_visible("1. First Light") and month_shown(tab) == "It's April"
  expect standings(tab) == ["No dust due", "On course", "On course"]
  mouse.drag(tab, [stop_point(:steady, 1), stop_point(:slow, 1)])
  expect standings(tab) == ["On course", "On course", "On course"]
  tab.click("Nudge, and go on to May")
  wait(2s)
  expect tab.has_text(css(".remark"), "Mira")
  close_shower(tab)
  play_to(tab, "August")
  expect tab.has_text(css(".remark"), "Theo") and this_month(tab) == "Jul"
  close_shower(tab)
  expect tab.has_text(css(".remark"), "Juno") and tab.count(css(".verdict .earned")) == 3
  expect tab.is_visible("Three promises kept, with 1 nudge. It can't be done in fewer.")
  tab.click("Next sky")
  expect tab.is_visible("2. Worth the Wait")
}

test "a planned nudge changes the forecast, and costs nothing until it's made" {
  tab = open_game()
  plan_first_nudge(tab)
  expect status(tab) == "The clump of 3 will move to the Slow track, and go 1 stop."
  expect showers(tab) == "– 3 – 5 8" and standings(tab)[0] == "On course"
  expect score(tab) == "0 nudges + 1 planned · par 1" and tab.is_visible("Nudge, and go on to May")
  tab.click("Outward")
  expect showers(tab) == "– – – 5 8" and tab.is_visible("Wait until May")
}

test "picking another clump clears the month's nudge, and the innermost can't go inward" {
  tab = open_game()
  plan_first_nudge(tab)
  tab.click("Clump of 8 at Swift stop 1")
  expect tab.is_visible("Wait until May")
  expect tab.is_disabled("Inward") and tab.is_enabled("Outward")
}

test "a nudge into the giant's path says what will come of it" {
  tab = open_game()
  tab.click("Clump of 5 at Brisk stop 11")
  tab.click("Outward")
  expect status(tab).ends_with("Then the giant will split it into 3 and 2.")
}

test "a missed night stops the game until it's undone" {
  tab = open_game()
  play_and_watch(tab)
  expect standings(tab)[0] == "Missed"
  expect status(tab).starts_with("Mira was promised 3 grains, and none fell.")
  expect tab.is_disabled("Clump of 3 at Steady stop 3")
  tab.click("Undo")
  expect this_month(tab) == "Apr" and tab.is_enabled("Wait until May")
}

test "going back in the calendar returns the nudges made since" {
  tab = open_game()
  tab.click("Clump of 3 at Steady stop 1")
  tab.click("Inward")
  play_and_watch(tab)
  expect score(tab) == "1 nudge · par 1" and tab.is_visible(role(:img, "A nudge in April"))
  tab.click("Go back to April")
  expect score(tab) == "0 nudges + 1 planned · par 1"
  expect not tab.is_visible(role(:img, "A nudge in April"))
  expect tab.is_visible(role(:img, "A planned nudge inward in April"))
}

test "a hint plans its nudge, and goes once its clump is aimed another way" {
  tab = open_game()
  tab.click("Hint")
  expect status(tab) == "Nudge the clump of 3 outward, as shown. It takes 1 nudge from here."
  expect showers(tab) == "– 3 – 5 8"
  tab.click("Inward")
  expect status(tab) == "The clump of 3 will move to the Brisk track, and go 2 stops."
}

test "a hint says when to wait, and when it's too late" {
  tab = open_game()
  choose_sky(tab, 2)
  tab.click("Clump of 5 at Swift stop 9")
  tab.click("Outward")
  tab.click("Hint")
  expect status(tab) == "Wait this month. It takes 1 nudge from here."
  expect tab.is_visible("Wait until September")
  play_and_watch(tab, months: 4)
  tab.click("Hint")
  expect status(tab) == "Par can't be matched from here. Go back to October."
  tab.click("Go back to October")
  expect this_month(tab) == "Oct"
}

test "a wasted nudge can be put right against the hint, and the win counts both" {
  set_time_limit(120s)
  tab = open_game()
  plan_first_nudge(tab)
  play_and_watch(tab)
  close_shower(tab)
  tab.click("Hint")
  expect status(tab) == "Just wait. Everything is on course."
  tab.click("Clump of 5 at Brisk stop 13")
  tab.click("Outward")
  play_and_watch(tab)
  tab.click("Hint")
  expect status(tab) == "Par can't be matched from here. Go back to May."
  tab.click("Clump of 5 at Steady stop 1")
  tab.click("Inward")
  play_and_watch(tab, months: 2)
  expect tab.texts(css(".verdict p"))
    == ["Three promises kept, with 3 nudges. It can be done in 1."]
}

test "after a nudge that can't be put right, a hint names the month that it was made in" {
  tab = open_game()
  choose_sky(tab, 2)
  tab.click("Clump of 2 at Swift stop 8")
  tab.click("Outward")
  play_and_watch(tab, months: 2)
  tab.click("Hint")
  expect status(tab) == "Par can't be matched from here. Go back to August."
  tab.click("Go back to August")
  tab.click("Hint")
  expect status(tab) == "Wait this month. It takes 1 nudge from here."
}

test "missing the last night names its friend, and saves no stars" {
  set_time_limit(120s)
  tab = open_game()
  plan_first_nudge(tab)
  play_and_watch(tab, months: 3)
  close_shower(tab)
  tab.click("Clump of 8 at Swift stop 0")
  tab.click("Outward")
  play_and_watch(tab)
  expect status(tab).starts_with("Juno was promised 8 grains, and none fell.")
  expect standings(tab) == ["Kept", "Kept", "Missed"]
  tab.click("Skies")
  expect tab.is_visible("Sky 1, First Light, 0 of 3 stars")
}

test "the page fits a small phone" {
  tab = open_game()
  choose_sky(tab, 12)
  tab.resize(320, 640)
  expect not tab.overflows_horizontally(css("html"))
  for key in ["]", "]", "h"] { tab.press(key) }
  expect score(tab) == "0 nudges + 1 planned · par 5"
  expect not tab.overflows_horizontally(css("html"))
}

test "the page, the help and the list of skies say the same in a window of any shape" {
  set_time_limit(120s)
  tab = open_game()
  if each(none, some("How to play"), some("Skies")) is some(button) { tab.click(button) }
  in_full = tab.screen()
  for (width, height) in [(320, 640), (700, 800), (844, 390)] {
    tab.resize(width, height)
    expect tab.screen() == in_full
  }
}

test "a shower that's too faint is forecast as such, and then misses" {
  set_time_limit(120s)
  tab = open_game()
  choose_sky(tab, 12)
  play_and_watch(tab, months: 4)
  tab.click("Clump of 4 at Swift stop 1")
  tab.click("Outward")
  expect standings(tab)[0] == "Too faint"
  play_and_watch(tab)
  expect status(tab).starts_with("Mira was promised 16 grains, and only 4 fell.")
}

test "pressing things at random breaks nothing" {
  set_time_limit(120s)
  open_game().run_random_steps(60)
}

// Planning nudges, going back with them, and saving them.
import test_tabs { BrowserTab, css, role }
import ./playing {
  choose_sky, go_on, nudge, open_sky, picked, planned, score, standings, status, this_month,
}

with test_tabs

const all_on_course: List<Text> = ["On course", "On course", "On course"]

fn play_rush_hour() -> BrowserTab {
  tab = open_sky(9)
  nudge(tab, "6 at Steady stop 18", "Inward")
  nudge(tab, "6 at Brisk stop 1", "Outward")
  nudge(tab, "3 at Swift stop 1", "Outward")
  tab
}

test "going back leaves the nudges planned, and Start over clears them" {
  set_time_limit(120s)
  tab = play_rush_hour()
  tab.click("Go back to May")
  expect this_month(tab) == "May" and picked(tab) == "6 Outward"
  expect score(tab) == "1 nudge + 2 planned · par 3" and standings(tab) == all_on_course
  expect tab.count(css(".nudged")) == 1 and tab.is_visible(role(:img, "A nudge in April"))
  expect planned(tab) == "outward outward"
  tab.click("Start over")
  expect this_month(tab) == "Apr" and score(tab) == "0 nudges · par 3"
  expect planned(tab) == "" and picked(tab) == "" and tab.is_disabled("Start over")
}

test "nudges that are undone to the first month outlast a reload, and are made again by going on" {
  set_time_limit(120s)
  tab = play_rush_hour()
  for _ in 0..3 { tab.click("Undo") }
  tab.reload()
  expect score(tab) == "0 nudges + 3 planned · par 3" and picked(tab) == "6 Inward"
  for _ in 0..3 { go_on(tab) }
  expect this_month(tab) == "Jul" and score(tab) == "3 nudges · par 3" and planned(tab) == ""
}

test "Start over clears a plan in the first month, and the saved one with it" {
  tab = open_sky(1)
  for key in ["right", "o"] { tab.press(key) }
  expect planned(tab) == "outward"
  tab.click("Start over")
  expect planned(tab) == "" and picked(tab) == ""
  tab.reload()
  expect score(tab) == "0 nudges · par 1"
}

test "a game that was saved before there were plans opens with none" {
  tab = open_sky(9)
  first = `{"from":{"track":"steady","stop":18},"direction":"inward"}`
  tab.store(:local, "games", "\{\"moves\":[[9,[{first}]]]}")
  tab.reload()
  expect this_month(tab) == "May" and score(tab) == "1 nudge · par 3" and planned(tab) == ""
}

test "planning in one tab doesn't take back the months that another has played" {
  set_time_limit(120s)
  behind = open_sky(9)
  ahead = play_rush_hour()
  for key in ["right", "i"] { behind.press(key) }
  expect planned(behind) == "inward"
  ahead.reload()
  expect this_month(ahead) == "Jul" and score(ahead) == "3 nudges · par 3"
}

test "two tabs that plan different skies each keep their plan" {
  set_time_limit(120s)
  (first, second) = (open_sky(1), open_sky(9))
  for key in ["right", "o"] { first.press(key) }
  for key in ["right", "i"] { second.press(key) }
  choose_sky(first, 9)
  choose_sky(second, 1)
  expect planned(first) == "inward" and planned(second) == "outward"
}

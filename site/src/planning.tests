// Planning nudges, going back with them, and saving them.
import test_tabs { BrowserTab, css, role }
import ./helpers/steps {
  choose_sky, close_any_shower, close_shower, month_shown, open_sky, open_storm_plan, picked,
  plan_in, planned, play_rush_hour, play_unwatched, press_main_button, score, showers, standings,
  status, this_month,
}

with test_tabs

const all_on_course: List<Text> = ["On course", "On course", "On course"]

fn expect_storm_plan(tab: BrowserTab) {
  expect showers(tab) == "– – – – – 16 8 – – – 8" and standings(tab) == all_on_course
  expect planned(tab) == "inward outward outward outward inward" and tab.count(css(".idle")) == 0
  expect score(tab) == "0 nudges + 5 planned · par 5"
}

// Pressing the picked clump again picks none.
fn clear(tab: BrowserTab, month: Str) {
  tab.click("Look at {month}")
  tab.click(css(".clump[aria-pressed=true]"))
}

test "a whole plan earns nothing until it's played, and then brings what it forecast" {
  set_time_limit(180s)
  tab = open_storm_plan()
  expect_storm_plan(tab)
  tab.click("Skies")
  expect tab.is_visible("Sky 12, The Great Storm, 0 of 3 stars")
  tab.click("Close")
  expect month_shown(tab) == "Looking ahead to November"
  tab.reload()
  expect month_shown(tab) == "It's February"
  expect_storm_plan(tab)

  var seen = List<Text>()
  for _ in 0..10 {
    close_any_shower(tab)
    press_main_button(tab)
    seen.append(tab.texts(css(".strength")))
  }

  expect seen == [16, 8, 8].map(grains => "Earth runs through {grains} grains of comet dust.")
  expect score(tab) == "5 nudges · par 5" and tab.count(css(".verdict .earned")) == 3
  tab.reload()
  expect score(tab) == "0 nudges · par 5" and planned(tab) == ""
}

test "changing an earlier month leaves the later nudges idle, or moving other clumps" {
  set_time_limit(180s)
  tab = open_storm_plan()
  clear(tab, "June")
  for (direction, month) in [("outward", "July"), ("outward", "October"), ("inward", "November")] {
    expect tab.is_visible(role(:img, "An idle nudge {direction} in {month}"))
  }

  expect tab.count(css(".idle")) == 3 and score(tab) == "0 nudges + 1 planned · par 5"
  expect standings(tab) == ["No dust due", "No dust due", "No dust due"]
  tab.reload()
  plan_in(tab, "June", "16 at Swift stop 1", "Outward")
  expect_storm_plan(tab)
  clear(tab, "April")
  tab.click("Look at June")
  expect picked(tab) == "4 Outward" and score(tab) == "0 nudges + 4 planned · par 5"
  expect showers(tab) == "– – – – – 4 2 – – – 2"
  expect standings(tab) == ["Too faint", "Too faint", "Too faint"]
}

fn reach_idle_january() -> BrowserTab {
  tab = open_sky(3)
  plan_in(tab, "December", "6 at Swift stop 3", "Outward")
  plan_in(tab, "January", "6 at Brisk stop 6", "Inward")
  clear(tab, "December")
  play_unwatched(tab)
  expect status(tab) == "No dust is here for the planned nudge." and picked(tab) == ""
  tab
}

test "an idle nudge's month is a wait, and playing it drops the nudge" {
  set_time_limit(120s)
  tab = reach_idle_january()
  tab.click("Wait until February")
  expect tab.is_visible("Earth runs through 5 grains of comet dust.")
  expect tab.has_text(css(".remark"), "Mira") and score(tab) == "0 nudges · par 2"
  close_shower(tab)
  tab.click("Go back to December")
  plan_in(tab, "December", "6 at Swift stop 3", "Outward")
  expect score(tab) == "0 nudges + 1 planned · par 2" and planned(tab) == "outward"
}

test "an idle nudge is cleared by picking a clump, but not by aiming with none picked" {
  set_time_limit(120s)
  tab = reach_idle_january()
  for key in ["i", "o"] { tab.press(key) }
  expect planned(tab) == "inward"
  tab.click("Clump of 6 at Swift stop 6")
  expect planned(tab) == "" and picked(tab) == "6"
}

test "going back leaves the nudges planned, and Start over clears them" {
  set_time_limit(120s)
  tab = play_rush_hour()
  tab.click("Go back to May")
  expect this_month(tab) == "May" and picked(tab) == "6 Outward"
  expect score(tab) == "1 nudge + 2 planned · par 3" and standings(tab) == all_on_course
  expect tab.count(css(".nudged")) == 1 and tab.is_visible(role(:img, "A nudge in April"))
  expect planned(tab) == "outward outward"
  tab.click("Start over")
  expect this_month(tab) == "Apr" and score(tab) == "0 nudges · par 3"
  expect planned(tab) == "" and picked(tab) == "" and tab.is_disabled("Start over")
}

test "nudges that are undone to the first month outlast a reload, and are made again by going on" {
  set_time_limit(120s)
  tab = play_rush_hour()
  for _ in 0..3 { tab.click("Undo") }
  tab.reload()
  expect score(tab) == "0 nudges + 3 planned · par 3" and picked(tab) == "6 Inward"
  for _ in 0..3 { play_unwatched(tab) }
  expect this_month(tab) == "Jul" and score(tab) == "3 nudges · par 3" and planned(tab) == ""
}

test "Start over clears a plan in the first month, and the saved one with it" {
  tab = open_sky(1)
  for key in ["right", "o"] { tab.press(key) }
  expect planned(tab) == "outward"
  tab.click("Start over")
  expect planned(tab) == "" and picked(tab) == ""
  tab.reload()
  expect score(tab) == "0 nudges · par 1"
}

test "a game that was saved before there were plans opens with none" {
  tab = open_sky(9)
  first = `{"from":{"track":"steady","stop":18},"direction":"inward"}`
  tab.store(:local, "games", "\{\"moves\":[[9,[{first}]]]}")
  tab.reload()
  expect this_month(tab) == "May" and score(tab) == "1 nudge · par 3" and planned(tab) == ""
}

test "planning in one tab doesn't take back the months that another has played" {
  set_time_limit(120s)
  behind = open_sky(9)
  ahead = play_rush_hour()
  for key in ["right", "i"] { behind.press(key) }
  expect planned(behind) == "inward"
  ahead.reload()
  expect this_month(ahead) == "Jul" and score(ahead) == "3 nudges · par 3"
}

test "two tabs that plan different skies each keep their plan" {
  set_time_limit(120s)
  (first, second) = (open_sky(1), open_sky(9))
  for key in ["right", "o"] { first.press(key) }
  for key in ["right", "i"] { second.press(key) }
  choose_sky(first, 9)
  choose_sky(second, 1)
  expect planned(first) == "inward" and planned(second) == "outward"
}

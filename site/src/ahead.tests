// Looking at the months that are still to come.
import random
import test_tabs { css }
import ./helpers/steps {
  choose_sky, month_shown, open_sky, picked, plan_first_nudge, plan_in, planned, play_unwatched,
  score, standings, status, this_month,
}

with test_tabs

test "looking ahead plays no month, and misses no night" {
  set_time_limit(120s)
  tab = open_sky(12)
  at_first = tab.screen()
  tab.click("Look at May")
  expect tab.is_visible("Looking ahead to May") and this_month(tab) == "Feb"
  expect tab.texts(css(".calendar .ahead .month")) == ["May"]
  expect tab.is_enabled("Clump of 4 at Swift stop 8")
  expect tab.is_enabled("Clump of 12 at Brisk stop 9")
  expect score(tab) == "0 nudges · par 5" and tab.is_disabled("Undo")
  expect status(tab).starts_with("Mira's night is 2 months away, and needs more dust.")
  tab.click("Look at December")
  expect standings(tab) == ["No dust due", "No dust due", "No dust due"]
  expect status(tab) == "Mira's night needs more dust. Look at a month before July to plan for it."
  for key in ["right", "o", "]"] { tab.press(key) }
  expect picked(tab) == "" and tab.count(css(".clump:enabled")) == 0
  expect tab.is_disabled("Later") and month_shown(tab) == "Looking ahead to December"
  tab.click("Return to February")
  expect tab.screen() == at_first and tab.is_disabled("Earlier")
}

test "the keys step through the months, where no shower is watched, and N returns" {
  set_time_limit(120s)
  tab = open_sky(1)
  plan_first_nudge(tab)
  tab.press("[")
  expect month_shown(tab) == "It's April" and picked(tab) == "3 Outward"
  for key in ["]", "]", "["] { tab.press(key) }
  expect month_shown(tab) == "Looking ahead to May" and picked(tab) == ""
  expect standings(tab)[0] == "On course" and not tab.is_visible(css("#night-sky"))
  expect status(tab) == "Everything is on course. Let the months go by."
  tab.press("n")
  expect month_shown(tab) == "It's April" and picked(tab) == "3 Outward"
  tab.press("n")
  expect tab.is_visible(css("#night-sky"))
}

test "there's no looking ahead after a miss or a win" {
  set_time_limit(120s)
  (tab, wins) = (open_sky(1), each(false, true))
  if wins { plan_first_nudge(tab) }
  for _ in 0..(if wins { 4 } else { 1 }) { play_unwatched(tab) }
  tab.press("]")
  expect month_shown(tab) == (if wins { "It's August" } else { "It's May" })
  expect tab.is_disabled("Earlier") and tab.is_disabled("Later")
  expect tab.count(css(".calendar button")) == tab.count(css(".calendar .past"))
}

test "going back, or choosing the sky again, stops looking ahead and keeps the plan" {
  set_time_limit(120s)
  tab = open_sky(1)
  plan_first_nudge(tab)
  play_unwatched(tab)
  plan_in(tab, "June", "5 at Brisk stop 1", "Inward")
  choose_sky(tab, 1)
  expect month_shown(tab) == "It's May"
  for button in ["Later", "Undo"] { tab.click(button) }
  expect month_shown(tab) == "It's April" and planned(tab) == "outward inward"
}

// The session's own claims are checked after each of these keys too.
test "no run of looking, planning and hints changes the months played, the nudges made or the stars" {
  set_time_limit(180s)
  tab = open_sky(9)
  for key in "h n h n escape".words() { tab.press(key) }
  progress = tab.stored(:local, "progress")
  keys = "] ] ] [ [ left right i o h".words().list()
  var rng = random.new(each(1, 2)), plans = Set<Text>()
  for _ in 0..60 {
    tab.press(keys[rng.below(keys.size)])
    expect this_month(tab) == "Jun" and score(tab).starts_with("2 nudges")
    plans.add(planned(tab))
  }

  expect plans.size > 2
  before = (planned(tab), score(tab), standings(tab))
  tab.reload()
  expect this_month(tab) == "Jun" and (planned(tab), score(tab), standings(tab)) == before
  expect tab.stored(:local, "progress") == progress
}

test "the help explains planning, and what its keys do" {
  tab = open_sky(1)
  for button in ["Later", "How to play"] { tab.click(button) }
  for words in [
    "Look ahead, and plan every month.", "struck through in the calendar", "Look a month earlier",
    "Look a month later", "Return to April",
  ] {
    expect tab.has_text(css("dialog"), words)
  }
}

// What the Hint button says and plans, once nudges have been spent.
import test_tabs { BrowserTab, css }
import ./helpers/steps {
  hint, nudge, open_game, open_sky, picked, plan_in, planned, play_rush_hour, play_unwatched,
  rush_hour, score, standings, status, this_month,
}

with test_tabs

fn expect_stars(tab: BrowserTab, sky: Str, stars: Int) {
  tab.press("escape")
  tab.click("Skies")
  expect tab.is_visible("Sky {sky}, {stars} of 3 stars")
}

test "after a nudge that costs par, a hint says to go back, and the hints then earn three stars" {
  set_time_limit(120s)
  tab = open_sky(12)
  nudge(tab, "12 at Brisk stop 3", "Inward")
  expect hint(tab) == "Par can't be matched from here. Go back to February."
  expect this_month(tab) == "Mar" and tab.is_visible("Wait until April")
  tab.click("Go back to February")
  expect hint(tab) == "Wait this month. It takes 5 nudges from here."
  for _ in 0..10 {
    tab.click("Hint")
    play_unwatched(tab)
  }

  expect score(tab) == "5 nudges · par 5"
  expect_stars(tab, "12, The Great Storm", 3)
}

test "after a miss, a hint goes back to before the nudge that cost par" {
  set_time_limit(120s)
  tab = open_sky(12)
  nudge(tab, "12 at Brisk stop 3", "Inward")
  for _ in 0..4 { play_unwatched(tab) }
  expect this_month(tab) == "Jul" and status(tab).starts_with("Mira was promised 16 grains")
  expect hint(tab) == "Par can't be matched from here. Go back to February."
}

test "once par is overspent, a hint goes back no further than it has to" {
  set_time_limit(120s)
  tab = play_rush_hour()
  nudge(tab, "4 at Brisk stop 1", "Inward")
  expect this_month(tab) == "Aug" and score(tab) == "4 nudges · par 3"
  expect hint(tab) == "Par can't be matched from here. Go back to July."
}

test "a hint says to go back though waiting would win, and can be ignored for fewer stars" {
  set_time_limit(120s)
  tab = open_sky(1)
  nudge(tab, "3 at Steady stop 1", "Outward")
  nudge(tab, "3 at Slow stop 2", "Inward")
  expect hint(tab) == "Par can't be matched from here. Go back to May."
  for _ in 0..2 { play_unwatched(tab) }
  expect this_month(tab) == "Aug" and score(tab) == "2 nudges · par 1"
  expect_stars(tab, "1, First Light", 2)

  // The button is disabled once the sky is won, but its key isn't.
  tab.press("escape")
  tab.press("h")
  expect status(tab) == "Three promises kept, with 2 nudges. It can be done in 1."
}

test "neither of two ways to par is sent back" {
  set_time_limit(120s)
  tab = open_sky(11)
  play_unwatched(tab)
  expect hint(tab).ends_with("It takes 4 nudges from here.")
  tab.click("Undo")
  nudge(tab, "7 at Brisk stop 13", "Outward")
  expect hint(tab).ends_with("It takes 3 nudges from here.")
}

test "a hint to go back leaves the plan alone, and one to just wait clears it" {
  set_time_limit(120s)
  tab = open_sky(1)
  nudge(tab, "3 at Steady stop 1", "Outward")
  nudge(tab, "3 at Slow stop 2", "Inward")
  for button in ["Clump of 5 at Brisk stop 1", "Outward"] { tab.click(button) }
  expect hint(tab) == "Par can't be matched from here. Go back to May."
  expect picked(tab) == "5 Outward"
  tab.click("Go back to May")
  expect planned(tab) == "inward outward"
  expect hint(tab) == "Just wait. Everything is on course."
  expect planned(tab) == "" and picked(tab) == ""
  tab.reload()
  expect score(tab) == "1 nudge · par 1"
}

test "hints plan one month after another with none played, and are off once the plan has won" {
  set_time_limit(120s)
  tab = open_sky(9)
  for index, left in ["3 nudges", "2 nudges", "1 nudge"] {
    (_, clump, aim) = rush_hour[index]
    expect hint(tab).ends_with("It takes {left} from here.")
    for button in ["Clump of {clump}", aim] {
      expect tab.attribute(button, "aria-pressed") == "true"
    }

    tab.click("Later")
  }

  expect this_month(tab) == "Apr" and score(tab) == "0 nudges + 3 planned · par 3"
  tab.click("Look at December")
  tab.press("h")
  expect tab.is_disabled("Hint") and status(tab) == "Everything is on course. Let the months go by."
  tab.click("Earlier")
  expect tab.is_enabled("Hint")
}

test "a hint counts the nudges that are planned before its month, and any night missed on the way" {
  set_time_limit(120s)
  tab = open_sky(12)
  plan_in(tab, "February", "12 at Brisk stop 3", "Inward")
  tab.click("Look at March")
  expect hint(tab) == "Par can't be matched from here. Go back to February."
  expect planned(tab) == "inward"
  tab.click("Start over")
  for month in ["September", "December"] {
    tab.click("Look at {month}")
    expect hint(tab) == "Par can't be matched from here. Go back to April."
  }
}

test "a hint leaves a later month's bad nudge planned, until it says to just wait" {
  set_time_limit(120s)
  tab = open_sky(1)
  plan_in(tab, "April", "3 at Steady stop 1", "Outward")
  plan_in(tab, "June", "5 at Brisk stop 1", "Outward")
  expect standings(tab)[1] == "No dust due"
  tab.click("Look at April")
  expect hint(tab).starts_with("Nudge the clump of 3") and planned(tab) == "outward outward"
  tab.click("Look at May")
  expect status(tab).starts_with("Theo's night is 2 months away")
  expect hint(tab) == "Just wait. Everything is on course."
  expect planned(tab) == "outward" and score(tab) == "0 nudges + 1 planned · par 1"
  expect standings(tab) == ["On course", "On course", "On course"]
}

test "the help says that hints aim for par" {
  tab = open_game()
  tab.click("How to play")
  expect tab.has_text(css("dialog"), "Hints are free, and they aim for par.")
}

test "a hint agrees with a plan that takes another way to par" {
  set_time_limit(120s)
  tab = open_sky(8)
  plan_in(tab, "February", "2 at Slow stop 22", "Inward")
  expect hint(tab) == "Nudge the clump of 2 inward, as shown. It takes 3 nudges from here."
  expect picked(tab) == "2 Inward"
  plan_in(tab, "March", "2 at Steady stop 0", "Outward")
  plan_in(tab, "July", "2 at Slow stop 4", "Inward")
  for month in "December January February March April May June July".words() {
    for button in ["Look at {month}", "Hint"] { tab.click(button) }
    expect score(tab) == "0 nudges + 3 planned · par 3"
    expect standings(tab) == ["On course", "On course", "On course"]
  }
}

test "a hint still clears a planned nudge that can't lead to par" {
  set_time_limit(120s)
  tab = open_sky(12)
  plan_in(tab, "February", "4 at Swift stop 9", "Outward")
  expect hint(tab) == "Wait this month. It takes 5 nudges from here." and planned(tab) == ""
}

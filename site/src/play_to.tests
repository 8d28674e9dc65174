// Playing to the month that's shown, in one press.
import test_tabs { BrowserTab, css, wait }
import ./helpers/steps {
  close_shower, month_shown, nudge, open_game, open_sky, open_storm_plan, picked, plan_each,
  plan_first_nudge, plan_in, planned, play_to, press_main_button, rush_hour, score, standings,
  status, this_month,
}

with test_tabs

const miras_storm = "Mira: The Capricornids, July 30. Earth runs through 16 grains of comet dust."
const theos_storm = "Theo: The Perseids, August 12. Earth runs through 8 grains of comet dust."
const junos_storm = "Juno: The Geminids, December 14. Earth runs through 8 grains of comet dust."

// The friend, the date and the grains of the shower that's showing.
fn shower(tab: BrowserTab) -> Text? {
  if not tab.is_visible(css("#night-sky")) { return none }
  friend = try ["Mira", "Theo", "Juno"].first_where(name => tab.has_text(css(".remark"), name))
  "{friend}: {tab.texts(css(".caption :is(h2, .strength)")).join(". ")}"
}

test "the months up to the one shown are played at once, and are undone one at a time" {
  set_time_limit(120s)
  tab = open_storm_plan()
  play_to(tab, "June")
  expect shower(tab) is none and month_shown(tab) == "It's June"
  expect tab.attribute("Clump of 16 at Swift stop 1", "aria-pressed") == "true"
  expect picked(tab) == "16 Outward" and score(tab) == "1 nudge + 4 planned · par 5"
  expect not tab.is_visible(css("#play-to"))
  before = tab.screen()
  tab.press("p")
  expect tab.screen() == before
  tab.click("Undo")
  expect month_shown(tab) == "It's May" and score(tab) == "1 nudge + 4 planned · par 5"
  tab.click("Undo")
  expect month_shown(tab) == "It's April" and score(tab) == "0 nudges + 5 planned · par 5"
}

test "each shower on the way is shown in turn, however it's closed, and only the last has the stars" {
  set_time_limit(180s)
  (tab, key) = (open_storm_plan(), each(none, some("escape"), some("enter")))
  play_to(tab, "December")
  for (expected, month) in [(miras_storm, "Jul"), (theos_storm, "Aug")] {
    wait(1s)
    expect shower(tab) == expected and this_month(tab) == month
    expect tab.count(css(".verdict")) == 0 and not tab.is_visible("Next sky")
    if key is some(pressed) { tab.press(pressed) } else { close_shower(tab) }
  }

  expect shower(tab) == junos_storm and score(tab) == "5 nudges · par 5"
  expect tab.count(css(".verdict .earned")) == 3 and tab.is_focused("Next sky")
  close_shower(tab)
  expect shower(tab) is none and month_shown(tab) == "It's December"
  tab.click("Skies")
  expect tab.is_visible("Sky 12, The Great Storm, 3 of 3 stars")
}

test "P carries on past the showers to the month that was shown, which a reload keeps" {
  set_time_limit(120s)
  tab = open_storm_plan()
  tab.click("Look at October")
  tab.press("p")
  for expected in [miras_storm, theos_storm] {
    expect shower(tab) == expected
    close_shower(tab)
  }

  for _ in 0..2 {
    expect shower(tab) is none and month_shown(tab) == "It's October"
    expect standings(tab) == ["Kept", "Kept", "On course"]
    expect score(tab) == "3 nudges + 2 planned · par 5"
    tab.reload()
  }
}

test "a reload during a shower opens on that night, and plays no more" {
  set_time_limit(120s)
  tab = open_storm_plan()
  play_to(tab, "December")
  expect shower(tab) == miras_storm
  tab.reload()
  wait(5s)
  expect shower(tab) is none and month_shown(tab) == "It's July"
  expect score(tab) == "2 nudges + 3 planned · par 5"
  tab.click("Skies")
  expect tab.is_visible("Sky 12, The Great Storm, 0 of 3 stars")
  tab.click("Close")

  // Nor does closing the next shower take up the old request.
  press_main_button(tab)
  expect shower(tab) == theos_storm
  close_shower(tab)
  expect shower(tab) is none and month_shown(tab) == "It's August"
}

test "an idle nudge on the way is dropped" {
  set_time_limit(120s)
  tab = open_sky(3)
  plan_in(tab, "December", "6 at Swift stop 3", "Outward")
  plan_in(tab, "January", "6 at Brisk stop 6", "Inward")
  for button in ["Look at December", "Clump of 6 at Swift stop 3"] { tab.click(button) }
  expect tab.count(css(".idle")) == 1
  play_to(tab, "April")
  expect shower(tab)
    == "Mira: The Centaurids, February 8. Earth runs through 5 grains of comet dust."
  close_shower(tab)
  expect month_shown(tab) == "It's April" and score(tab) == "0 nudges · par 2"
  expect tab.count(css(".clump")) == 2 and tab.is_visible("Clump of 6 at Swift stop 5")
  expect tab.is_visible("Clump of 5 at Slow stop 0")
  tab.click("Go back to December")
  expect planned(tab) == "" and tab.count(css(".nudged")) == 0
}

test "a shower in the month that was asked for is shown, and closing it plays no more" {
  set_time_limit(120s)
  tab = open_sky(9)
  (_, clump, direction) = rush_hour[0]
  nudge(tab, clump, direction)
  plan_each(tab, rush_hour[1..])
  play_to(tab, "July")
  expect shower(tab) == "Mira: The Boötids, June 27. Earth runs through 6 grains of comet dust."
  close_shower(tab)
  expect shower(tab)
    == "Theo: The Capricornids, July 30. Earth runs through 3 grains of comet dust."
  close_shower(tab)
  expect shower(tab) is none and month_shown(tab) == "It's July"
  expect score(tab) == "3 nudges · par 3"
}

test "a missed night stops it, and going back doesn't carry on" {
  set_time_limit(120s)
  tab = open_storm_plan()
  for button in ["Look at July", "Clump of 16 at Brisk stop 3"] { tab.click(button) }
  play_to(tab, "December")
  expect shower(tab) == miras_storm
  close_shower(tab)
  expect shower(tab) is none and month_shown(tab) == "It's August"
  expect status(tab).starts_with("Theo was promised 8 grains, and none fell.")
  expect standings(tab)[..2] == ["Kept", "Missed"] and planned(tab) == "outward inward"
  tab.press("p")
  expect month_shown(tab) == "It's August" and not tab.is_visible(css("#play-to"))
  for button in ["Go back to June", "Nudge, and go on to July"] { tab.click(button) }
  close_shower(tab)
  expect month_shown(tab) == "It's July"
}

test "the night that it sets out from isn't shown again" {
  set_time_limit(120s)
  tab = open_storm_plan()
  play_to(tab, "July")
  close_shower(tab)
  play_to(tab, "September")
  expect shower(tab) == theos_storm
  close_shower(tab)
  expect shower(tab) is none and month_shown(tab) == "It's September"
}

test "no key skips a shower on the way, or changes where it's going" {
  set_time_limit(120s)
  tab = open_storm_plan()
  play_to(tab, "September")
  for expected in [miras_storm, theos_storm] {
    for key in "] ] p n u h".words() { tab.press(key) }
    expect shower(tab) == expected
    close_shower(tab)
  }

  expect month_shown(tab) == "It's September" and score(tab) == "3 nudges + 2 planned · par 5"
}

test "holding down a key plays no further than the month that the button named" {
  set_time_limit(120s)
  (tab, key) = (open_sky(12), each("p", "enter"))
  tab.click("Look at April")
  tab.focus("Play to April")
  tab.key_down(key)
  for _ in 0..3 { tab.key_repeat(key) }
  tab.key_up(key)
  expect month_shown(tab) == "It's April"
  tab.press("u")
  expect month_shown(tab) == "It's March"
}

test "P doesn't skip a shower that looking ahead has brought on early" {
  set_time_limit(120s)
  tab = open_game()
  plan_first_nudge(tab)
  for key in ["n", "]", "p"] { tab.press(key) }
  expect shower(tab) == "Mira: The Eta Aquariids, May 6. Earth runs through 3 grains of comet dust."
  close_shower(tab)
  expect month_shown(tab) == "Looking ahead to June" and this_month(tab) == "May"
}

test "two tabs that are both on their way each see their own showers, and stop at their own month" {
  set_time_limit(180s)
  (first, second) = (open_storm_plan(), open_sky(12))
  play_to(first, "October")
  play_to(second, "August")
  for expected in [miras_storm, theos_storm] {
    for tab in [first, second] {
      expect shower(tab) == expected
      close_shower(tab)
    }
  }

  expect month_shown(first) == "It's October" and month_shown(second) == "It's August"
}

test "the help explains the button and lists its key, which does nothing while it's open" {
  (tab, looks_ahead) = (open_sky(12), each(false, true))
  if looks_ahead { tab.click("Later") }
  tab.click("How to play")
  expect tab.has_text(css("dialog"), "“Play to May” plays every month before it")
  expect tab.is_visible("Play to the month shown") and tab.texts(css("dialog kbd")).has("P")
  tab.press("p")
  tab.click("Close")
  expect this_month(tab) == "Feb"
}

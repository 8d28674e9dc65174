import test_tabs { wait }
import ../helpers/steps {
  open_game, open_sized, picked, plan_first_nudge, score, status, this_month,
}

with test_tabs

test "a move can be made and undone from the keyboard, but not behind the night sky" {
  tab = open_game()
  tab.press("u")
  tab.press("left")
  expect status(tab).starts_with("The clump of 8")
  for key in ["right", "o", "n"] { tab.press(key) }
  wait(2s)
  tab.press("u")
  expect tab.is_visible("The Eta Aquariids, May 6")
  tab.press("enter")
  expect this_month(tab) == "May"
  tab.press("u")
  expect this_month(tab) == "Apr"
}

test "the help lists the keys, which do nothing while it's open" {
  tab = open_game()
  tab.click("How to play")
  expect tab.is_visible("Go on to the next month")
  tab.press("n")
  tab.click("Close")
  expect this_month(tab) == "Apr"
}

test "the keys still work after a miss has disabled the button that had the focus" {
  tab = open_game()
  tab.click("Wait until May")
  wait(2s)
  tab.press("u")
  expect this_month(tab) == "Apr"
}

test "the help lists the keys in a narrow window too" {
  tab = open_game()
  tab.resize(700, 800)
  tab.click("How to play")
  expect tab.is_visible("Go on to the next month")
}

test "the right arrow goes round the clumps, and coming back to one doesn't aim it again" {
  tab = open_sized(1280, 800, false, 1)
  plan_first_nudge(tab)
  for clump in ["5", "8", "3"] {
    tab.press("right")
    expect picked(tab) == clump
  }

  expect score(tab) == "0 nudges · par 1"
}

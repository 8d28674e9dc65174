// Steps and questions that the page's tests share.
import test_tabs { BrowserTab, css, open_blank_tab, open_tab, wait }

pub fn open_game() -> BrowserTab {
  tab = open_tab("/")
  tab.set_frame_rate(5)
  tab
}

pub fn choose_sky(tab: BrowserTab, number: Int) {
  tab.click("Skies")
  tab.click(css("[aria-label^='Sky {number},']"))
}

// This and `open_sized` ask for reduced motion, so a month is over as soon as it's played.
pub fn open_sky(number: Int) -> BrowserTab {
  tab = open_game()
  tab.set_reduced_motion(true)
  choose_sky(tab, number)
  tab
}

// A touch screen makes the buttons taller.
pub fn open_sized(width: Int, height: Int, has_touch: Bool, sky: Int) -> BrowserTab {
  tab = open_blank_tab()
  if has_touch { tab.add_touch_screen() }
  tab.resize(width, height)
  tab.set_reduced_motion(true)
  tab.visit("/")
  tab.set_frame_rate(5)
  tab.store(:local, "progress", "\{\"level\": {sky}}")
  tab.reload()
  tab
}

// This waits for nothing, so the month may still be playing out.
pub fn press_main_button(tab: BrowserTab) { tab.click(css("#main-button")) }

// Waits out each month's motion. The last month's shower is left showing, and the others are
// closed.
pub fn play_and_watch(tab: BrowserTab, months: Int = 1) {
  for done in 0..months {
    if done > 0 { close_any_shower(tab) }
    press_main_button(tab)
    wait(2s)
  }
}

// Plays a month in a tab with reduced motion, and closes any shower.
pub fn play_unwatched(tab: BrowserTab) {
  press_main_button(tab)
  close_any_shower(tab)
}

// Click "Back to the chart" only through this, unless a double click is meant. No time passes
// between a test's clicks, so without the waits it could be either half of one.
pub fn close_shower(tab: BrowserTab) {
  wait(1s)
  tab.click("Back to the chart")
  wait(1s)
}

pub fn close_any_shower(tab: BrowserTab) {
  if tab.is_visible("Back to the chart") { close_shower(tab) }
}

// Aims a clump in this month, and plays it unwatched.
pub fn nudge(tab: BrowserTab, clump: Str, direction: Str) {
  tab.click("Clump of {clump}")
  tab.click(direction)
  play_unwatched(tab)
}

pub fn play_to(tab: BrowserTab, month: Str) {
  for button in ["Look at {month}", "Play to {month}"] { tab.click(button) }
}

// Looks at a month, and plans its nudge.
pub fn plan_in(tab: BrowserTab, month: Str, clump: Str, direction: Str) {
  for button in ["Look at {month}", "Clump of {clump}", direction] { tab.click(button) }
}

// Each nudge is a month, a clump and a direction.
pub fn plan_each(tab: BrowserTab, nudges: [(Str, Str, Str)]) {
  for (month, clump, direction) in nudges { plan_in(tab, month, clump, direction) }
}

pub fn hint(tab: BrowserTab) -> Text {
  tab.click("Hint")
  status(tab)
}

pub fn standings(tab: BrowserTab) -> List<Text> { tab.texts(css(".promises em")) }

pub fn showers(tab: BrowserTab) -> Text { tab.texts(css(".calendar .shower")).join(" ") }

pub fn this_month(tab: BrowserTab) -> Text { tab.texts(css("[aria-current=true] .month")).join("") }

pub fn status(tab: BrowserTab) -> Text { tab.texts(css(".controls [role=status]")).join("") }

pub fn score(tab: BrowserTab) -> Text { tab.texts(css(".score")).join("") }

// The directions of the planned nudges in the calendar, from first to last.
pub fn planned(tab: BrowserTab) -> Text { tab.texts(css(".planned")).join(" ") }

// The clump and the aim that are pressed.
pub fn picked(tab: BrowserTab) -> Text { tab.texts(css(".controls [aria-pressed=true]")).join(" ") }

pub fn month_shown(tab: BrowserTab) -> Text { tab.texts(css(".month-shown")).join("") }

// What the page shows, and the games and plans that it has saved.
pub fn all_that_stands(tab: BrowserTab) -> (Text, Text?) {
  (tab.screen(), tab.stored(:local, "games"))
}

// A win in par on sky 1.
pub fn plan_first_nudge(tab: BrowserTab) {
  tab.click("Clump of 3 at Steady stop 1")
  tab.click("Outward")
}

// A win in par on sky 9, with a nudge in each of its first three months.
pub const rush_hour = [
  ("April", "6 at Steady stop 18", "Inward"),
  ("May", "6 at Brisk stop 1", "Outward"),
  ("June", "3 at Swift stop 1", "Outward"),
]

// Makes those nudges, which brings it to July.
pub fn play_rush_hour() -> BrowserTab {
  tab = open_sky(9)
  for (_, clump, direction) in rush_hour { nudge(tab, clump, direction) }
  tab
}

// A win in par on sky 12.
pub const storm = [
  ("April", "12 at Brisk stop 7", "Inward"),
  ("June", "16 at Swift stop 1", "Outward"),
  ("July", "16 at Brisk stop 3", "Outward"),
  ("October", "8 at Brisk stop 8", "Outward"),
  ("November", "8 at Steady stop 13", "Inward"),
]

pub fn open_storm_plan() -> BrowserTab {
  tab = open_sky(12)
  plan_each(tab, storm)
  tab
}

// On sky 29, each of these splits a clump or sets one up, until there are eight.
pub const crowding = [
  ("7 at Slow stop 16", "Inward"),
  ("7 at Steady stop 15", "Inward"),
  ("5 at Steady stop 0", "Outward"),
  ("4 at Swift stop 7", "Outward"),
  ("7 at Brisk stop 3", "Outward"),
  ("4 at Brisk stop 0", "Outward"),
  ("4 at Brisk stop 0", "Outward"),
]

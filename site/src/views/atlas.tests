import test_tabs { BrowserTab, css, wait }
import ../helpers/steps {
  choose_sky, close_any_shower, close_shower, month_shown, open_game, open_sized, plan_each,
  plan_first_nudge, play_and_watch, play_to, press_main_button, score, status, this_month,
}

with test_tabs

// The clump of 3 has had its night by May, so nudging it again is a waste.
fn win_with_two_nudges(tab: BrowserTab) {
  plan_first_nudge(tab)
  play_and_watch(tab, months: 2)
  tab.click("Clump of 3 at Slow stop 3")
  tab.click("Inward")
  play_and_watch(tab, months: 2)
}

test "a win in par earns three stars, which a reload keeps along with the next sky" {
  set_time_limit(120s)
  tab = open_game()
  plan_first_nudge(tab)
  play_and_watch(tab, months: 4)
  expect tab.texts(css(".verdict p"))
    == ["Three promises kept, with 1 nudge. It can't be done in fewer."]
  expect tab.count(css(".verdict .earned")) == 3
  tab.click("Next sky")
  expect this_month(tab) == "Aug" and score(tab) == "0 nudges · par 1"
  tab.reload()
  expect tab.is_visible("2. Worth the Wait")
  tab.click("Skies")
  expect tab.is_visible("Sky 1, First Light, 3 of 3 stars")
  expect tab.is_visible("Sky 2, Worth the Wait, 0 of 3 stars")
}

test "a wasteful win earns fewer stars, and doesn't replace a better one" {
  set_time_limit(120s)
  tab = open_game()
  plan_first_nudge(tab)
  play_and_watch(tab, months: 4)
  close_shower(tab)
  tab.click("Start over")
  win_with_two_nudges(tab)
  expect tab.count(css(".verdict .earned")) == 2
  close_shower(tab)
  expect status(tab) == "Three promises kept, with 2 nudges. It can be done in 1."
  tab.click("Skies")
  expect tab.is_visible("Sky 1, First Light, 3 of 3 stars")
}

test "changing skies in the middle of a move leaves nothing of it behind" {
  tab = open_game()
  plan_first_nudge(tab)
  press_main_button(tab)
  choose_sky(tab, 2)
  play_and_watch(tab)
  expect this_month(tab) == "Sep" and score(tab) == "0 nudges · par 1"
  expect not tab.is_visible(css("#night-sky"))
}

test "a second tab's sky doesn't disturb the first's game" {
  (first, second) = (open_game(), open_game())
  plan_first_nudge(first)
  choose_sky(second, 13)
  expect second.is_visible("13. Uncharted") and score(second) == "0 nudges · par 3"
  expect first.is_visible("1. First Light") and first.is_visible("Nudge, and go on to May")
}

test "progress that can't be read starts from the first sky" {
  tab = open_game()
  tab.store(:local, "progress", `{"level": 0}`)
  tab.reload()
  expect tab.is_visible("1. First Light")
}

test "choosing the sky that's being played doesn't lose the game" {
  tab = open_game()
  choose_sky(tab, 2)
  play_and_watch(tab)
  choose_sky(tab, 2)
  expect this_month(tab) == "Sep"
}

test "a game that's under way outlasts a reload" {
  tab = open_game()
  plan_first_nudge(tab)
  play_and_watch(tab, months: 2)
  tab.reload()
  expect this_month(tab) == "Jun" and score(tab) == "1 nudge · par 1"
}

test "choosing the sky that's being played doesn't lose the game after a miss, either" {
  tab = open_game()
  choose_sky(tab, 2)
  play_and_watch(tab, months: 4)
  choose_sky(tab, 2)
  expect this_month(tab) == "Dec"
}

type Interruption = reload | visit_another_sky | choose_this_sky

fn expect_to_outlast(tab: BrowserTab, interruption: Interruption) {
  close_any_shower(tab)
  before = tab.screen()
  match interruption {
    :reload => tab.reload()
    :visit_another_sky => {
      choose_sky(tab, 3)
      for key in ["u", "n"] { tab.press(key) }
      choose_sky(tab, 2)
    }
    :choose_this_sky => choose_sky(tab, 2)
  }

  expect tab.screen() == before
}

test "however a game was last changed, it's just as it was after any interruption" {
  set_time_limit(120s)
  interruption = each(Interruption.all)
  tab = open_game()
  tab.set_reduced_motion(true)
  choose_sky(tab, 2)

  // This is a nudge, two waits that keep a promise, a miss and an undo.
  for keys in ["left i n", "n n", "n", "u"] {
    for key in keys.words() { tab.press(key) }
    expect_to_outlast(tab, interruption)
  }

  expect this_month(tab) == "Nov" and score(tab) == "1 nudge · par 1"
  for button in ["Go back to September", "Start over"] {
    tab.click(button)
    expect_to_outlast(tab, interruption)
  }
}

test "a sky that's been won starts afresh, and one whose moves can't be read keeps its stars" {
  set_time_limit(120s)
  tab = open_game()
  plan_first_nudge(tab)
  play_and_watch(tab, months: 4)
  tab.reload()
  expect this_month(tab) == "Apr"
  tab.store(:local, "games", `{"moves": [[1, [{"from": 7}]]]}`)
  tab.reload()
  expect this_month(tab) == "Apr"
  tab.click("Skies")
  expect tab.is_visible("Sky 1, First Light, 3 of 3 stars")
}

test "two tabs that take turns on different skies each keep their game" {
  (first, second) = (open_game(), open_game())
  choose_sky(first, 2)
  choose_sky(second, 3)
  for tab in [first, second, first] { tab.press("n") }
  choose_sky(first, 3)
  choose_sky(second, 2)
  expect this_month(first) == "Jan" and this_month(second) == "Oct"
}

// A tab that's frozen doesn't hear of another's saves.
test "a tab that missed another's win doesn't erase it, by changing skies or by winning" {
  set_time_limit(120s)
  tab = open_game()
  tab.store(:local, "progress", `{"stars": [[5, 2]]}`, is_heard: false)
  choose_sky(tab, 2)
  expect tab.stored(:local, "progress") == `{"level":2,"stars":[[5,2]]}`

  choose_sky(tab, 1)
  plan_first_nudge(tab)
  tab.store(:local, "progress", `{"stars": [[5, 3]]}`, is_heard: false)
  play_and_watch(tab, months: 4)
  expect tab.stored(:local, "progress") == `{"level":1,"stars":[[5,3],[1,3]]}`
}

test "winning the last sky in the list adds another, which Next sky opens" {
  set_time_limit(120s)
  tab = open_sized(1280, 800, false, 1)
  tab.click("Skies")
  expect tab.count(css("dialog li")) == 13
  tab.click("Sky 13, Uncharted, 0 of 3 stars")
  wait(1s)
  plan_each(tab, [
    ("April", "3 at Brisk stop 7", "Inward"),
    ("June", "3 at Swift stop 1", "Outward"),
    ("July", "3 at Brisk stop 3", "Outward"),
  ])

  play_to(tab, "December")
  for _ in 0..3 { close_shower(tab) }
  tab.click("Skies")
  expect tab.count(css("dialog li")) == 14
  tab.click("Close")
  wait(1s)
  tab.click("Next sky")
  expect tab.is_visible("14. Uncharted") and month_shown(tab) == "It's March"
  expect score(tab) == "0 nudges · par 4"
}

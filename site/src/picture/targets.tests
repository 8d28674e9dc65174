// These read the rings, the promised months and the tracks' names back from the page's own canvas.
import math { pi, tau }
import test_tabs { BrowserTab, wait }
import ../friends { Friend }
import ../helpers/pixels { color_at, colors_at, open_sharp_game, stop_point }
import ../helpers/steps { choose_sky, play_unwatched }
import ../rules/game { Game }
import ../rules/helpers { best_line }
import ../rules/hint { hint_for }
import ../rules/levels
import ../rules/sky { Nudge }
import ./bodies { dust_color, giant_color }
import ./brush { Color }
import ./marks { Marks }
import ./orrery { Scene }
import ./point { Point }
import ./signs { Name, Signs }

with test_tabs

fn signs_of(game: Game, nudge: Nudge?) -> Signs {
  (puzzle, turn, sky, selected) = (game.puzzle, game.turn(), game.sky(), nudge?.from)
  Signs(Scene { puzzle, turn, sky, selected, nudge, motion: none }, Marks(sky, selected, nudge))
}

fn look_at_sky(tab: BrowserTab, number: Int) -> Signs {
  choose_sky(tab, number)
  wait(400ms)
  puzzle = levels.numbered(number).puzzle
  signs_of(Game(puzzle), none)
}

fn difference(a: Color, b: Color) -> Int {
  (a.red - b.red).abs() + (a.green - b.green).abs() + (a.blue - b.blue).abs()
}

fn is_near(a: Color, b: Color) -> Bool { difference(a, b) < 60 }

// Which points of a grid over some text are more that color than they are ink.
fn lettering(tab: BrowserTab, middle: Point, color: Color) -> List<Bool> {
  grid = List.filled_by(55, cell => Point { x: F64(cell % 11 - 5), y: F64(cell / 11 - 2) })
  colors_at(tab, grid.map(cell => middle + cell * 2.5))
    .map(found => difference(found, color) < difference(found, ink))
}

fn month_of(tab: BrowserTab, shown: Signs, friend: Friend) -> List<Bool> {
  lettering(tab, shown.tags[Int(friend)].at, friend.color)
}

// Fonts differ between machines, so a month is known by its likeness to the same one elsewhere. It
// may fall differently on the pixels there, so this also looks half a pixel to each side.
fn reads_as(tab: BrowserTab, tag: Tag, known: [Bool]) -> Bool {
  expect 20 <= known.count(it => it) <= 45
  shifts = [0.0, -0.3, 0.3]
  color_at(tab, tag.at + Point { x: 0.0, y: -9.5 }) == tag.friend.color
    and shifts.any(y => shifts.any(x => {
      found = lettering(tab, tag.at + Point { x, y }, tag.friend.color)
      List.filled_by(found.size, cell => cell).count(cell => found[cell] != known[cell]) <= 8
    }))
}

// Each twelfth of the way round has some of a dash in it.
fn is_whole(tab: BrowserTab, target: Ring) -> Bool {
  every part in 0..12 {
    any step in 0..4 {
      at = target.at.orbit(ring_radius, tau * F64(4 * part + step) / 48.0)
      is_near(color_at(tab, at), target.friend.color)
    }
  }
}

// There's lettering along it, and nothing of a ring.
fn can_be_read(tab: BrowserTab, name: Name) -> Bool {
  found = colors_at(tab, List.filled_by(70, step => {
    name.at().orbit(F64(step - 35), name.angle + pi / 2.0)
  }))

  found.count(color => color.blue > 180 and color.blue > color.red + 40) >= 12
    and not found.any(color => Friend.all.any(friend => is_near(color, friend.color)))
}

test "at the start of sky 12, July's label can be read, beside the 12" {
  set_time_limit(120s)
  tab = open_sharp_game()
  july = month_of(tab, look_at_sky(tab, 1), :theo)
  pink = look_at_sky(tab, 12).tags[0]
  expect pink.friend == :mira and reads_as(tab, pink, july)
  expect color_at(tab, stop_point(:brisk, 3) + Point { x: 0.0, y: 16.0 }) == dust_color
  expect lettering(tab, stop_point(:brisk, 3), dust_color).count(it => not it) >= 10
}

test "at the start of sky 12, all four tracks' names can be read" {
  set_time_limit(120s)
  tab = open_sharp_game()
  names = look_at_sky(tab, 12).names
  expect names.size == 4
  for name in names { expect can_be_read(tab, name) }
}

test "at the start of sky 9, December's label can be read, and so can the orange numbers" {
  set_time_limit(120s)
  tab = open_sharp_game()
  december = month_of(tab, look_at_sky(tab, 12), :juno)
  yellow = look_at_sky(tab, 9).tags[2]
  expect yellow.friend == :juno and reads_as(tab, yellow, december)
  for landing in [stop_point(:brisk, 11), stop_point(:swift, 8)] {
    expect 4 <= lettering(tab, landing, giant_color).count(it => it) <= 20
  }
}

test "at the start of sky 1, the whole pink ring can be seen" {
  set_time_limit(120s)
  tab = open_sharp_game()
  pink = look_at_sky(tab, 1).rings[0]
  expect pink.at == stop_point(:slow, 1) and pink.friend == :mira and is_whole(tab, pink)
}

test "all along a best line, with each move planned, every ring is whole and every month shows" {
  set_time_limit(120s)
  number = each(1, 9, 12)
  (level, tab) = (levels.numbered(number), open_sharp_game())
  choose_sky(tab, number)
  for game in best_line(level) {
    some(:play(nudge, _)) = hint_for(game, level.par, none) else panic("par can be matched")
    tab.click("Hint")
    wait(400ms)
    shown = signs_of(game, nudge)
    for target in shown.rings { expect is_whole(tab, target) }
    for tag in shown.tags {
      across =
        colors_at(tab, List.filled_by(15, step => tag.at + Point { x: F64(2 * step - 14), y: 2.0 }))
      expect across.any(it => it == tag.friend.color) and across.any(it => is_near(it, ink))
    }

    play_unwatched(tab)
  }
}

// The rules again, written from README.md with plain numbers. It calls none of the game's code, so
// that a slip in a table or a helper that the claims rely on shows up as a difference.
import ./earth { Month }
import ./game { Game }
import ./giant { Giant }
import ./helpers { at, clump_at }
import ./hint { adopt, hint_for, hint_on }
import ./levels
import ./plan { Plan }
import ./puzzle { Puzzle }
import ./sky { Nudge, Sky }
import ./tracks { Direction, Track }

// The tracks are numbered from the inside out, and the months from January.
const stops = [10, 14, 20, 24]
const steps = [3, 2, 2, 1]

// Each is a month, a track and a stop.
const crossings = [
  (7, 0, 3), (10, 0, 7), (6, 1, 3), (11, 1, 11), (5, 2, 3), (0, 2, 17), (4, 3, 2), (1, 3, 22),
]

data Pile { track: Int, stop: Int, grains: Int }
data Model { month: Int, giant: Int, piles: List<Pile> }
data Bump { track: Int, stop: Int, to: Int }

fn moved_to(pile: Pile, track: Int) -> Pile {
  stop = (2 * pile.stop * stops[track] / stops[pile.track] + 1) / 2
  Pile { ..pile, track, stop: stop % stops[track] }
}

// This measures in thirtieths of one of the pile's stops, and walks from half a stop behind it.
fn meets_giant(pile: Pile, giant_stop: Int) -> Bool {
  length = stops[pile.track]
  pile.track >= 2 and any closed in -15..=30 * steps[pile.track] + 2 * length {
    (30 * pile.stop + closed + giant_stop * length) % (30 * length) == 0
  }
}

fn flung(pile: Pile) -> List<Pile> {
  if pile.grains < 4 { return [moved_to(pile, pile.track - 2)] }
  [
    moved_to(Pile { ..pile, grains: (pile.grains + 1) / 2 }, pile.track - 2),
    moved_to(Pile { ..pile, grains: pile.grains / 2 }, 3 - pile.track),
  ]
}

fn merged(piles: [Pile]) -> List<Pile> {
  var totals = Map<(Int, Int), Int>()
  for pile in piles {
    totals.get_or_insert((pile.track, pile.stop), 0) += pile.grains
  }

  in_order(totals.map((spot, grains) => Pile { track: spot.0, stop: spot.1, grains }))
}

fn in_order(piles: [Pile]) -> List<Pile> { piles.sorted_by(pile => (pile.track, pile.stop)) }

fn Model.next(self, bump: Bump?) -> Model {
  landed = @piles.flat_map(pile => {
    start = match bump {
      some(made) if made.track == pile.track and made.stop == pile.stop => moved_to(pile, made.to)
      else => pile
    }

    end = Pile { ..start, stop: (start.stop + steps[start.track]) % stops[start.track] }
    if meets_giant(start, @giant) { flung(end) } else { [end] }
  })

  Model { month: (@month + 1) % 12, giant: (@giant + 2) % 30, piles: merged(landed) }
}

fn Model.shower(self) -> Int {
  @piles.filter(pile => crossings.has((@month, pile.track, pile.stop))).sum(pile => pile.grains)
}

fn Model.bumps(self) -> List<Bump> {
  @piles
    .flat_map(pile => [-1, 1].map(side => Bump {
      track: pile.track,
      stop: pile.stop,
      to: pile.track + side,
    }))
    .filter(bump => 0 <= bump.to < 4)
}

// Tries every move in every month, and remembers nothing.
fn Model.can_win(self, goal: Puzzle, turn: Int, nudges: Int) -> Bool {
  if goal.nights.any(night => night.turn == turn and @shower() < night.grains) { return false }
  goal.nights.all(night => night.turn <= turn)
    or @next(none).can_win(goal, turn + 1, nudges)
    or (nudges > 0 and @bumps().any(bump => @next(bump).can_win(goal, turn + 1, nudges - 1)))
}

fn model_of(real: Sky) -> Model {
  piles = real.dust.map(clump => Pile {
    track: Int(clump.place.track),
    stop: clump.place.stop,
    grains: clump.grains,
  })

  Model { month: Int(real.month), giant: real.giant.stop, piles: in_order(piles) }
}

fn nudge_of(bump: Bump) -> Nudge {
  direction: Direction = if bump.to > bump.track { :outward } else { :inward }
  Nudge { from: at(Track.all[bump.track], bump.stop), direction }
}

test "a lone clump's month is the model's, from every stop and wherever the giant is" {
  (track, planet) = (each(Track.all), Giant { stop: each(0..30) })
  for stop in 0..stops[Int(track)] {
    for grains in [1, 3, 4, 5] {
      real = Sky(:march, planet, [clump_at(track, stop, grains)])
      model = model_of(real)
      expect model_of(real.after(none)) == model.next(none)
      for bump in model.bumps() {
        expect model_of(real.after(nudge_of(bump))) == model.next(bump)
      }
    }
  }
}

test "a shower is the model's, on every stop in every month" {
  (track, month) = (each(Track.all), each(Month.all))
  for stop in 0..stops[Int(track)] {
    real = Sky(month, Giant { stop: 0 }, [clump_at(track, stop, 7)])
    expect real.shower() == model_of(real).shower()
  }
}

type Step = wait | nudge(choice: u8) | undo

test "a game shows the model's skies, however it's played and undone" (
  level: u8,
  script: List<Step>,
) {
  var game = Game(levels.charted[Int(level) % levels.charted.size].puzzle)
  var history: List<(Model, Int)> = [(model_of(game.puzzle.start), 0)]
  for step in script {
    (model, nudges) = history[history.size - 1]
    match step {
      :wait => if game.play(none) { history.push((model.next(none), nudges)) }
      :nudge(choice) => {
        bumps = model.bumps()
        bump = bumps[Int(choice) % bumps.size]
        if game.play(nudge_of(bump)) { history.push((model.next(bump), nudges + 1)) }
      }
      :undo => if history.size > 1 {
        game.rewind(history.size - 2)
        history.truncate(history.size - 1)
      }
    }

    expect (model_of(game.sky()), game.nudge_count()) == history[history.size - 1]
  }

  for turn, (seen, _) in history { expect model_of(game.sky_on(turn)) == seen }
}

test "trying every move in the model gives each level's par" {
  set_time_limit(120s)
  level = levels.numbered(each(1..=40))
  start = model_of(level.puzzle.start)
  expect start.can_win(level.puzzle, 0, level.par)
  expect not start.can_win(level.puzzle, 0, level.par - 1)
}

// Each choice is a wait, the hint's own move or any nudge, so some games stay near par for a while.
test "a hint goes back just as far as trying every move in the model says, and then wins in par" (
  number: u8,
  choices: List<u8>,
) {
  set_time_limit(120s)
  level = levels.charted[Int(number) % levels.charted.size]
  var game = Game(level.puzzle), model = model_of(level.puzzle.start), nudges = 0
  var history: List<(Model, Int)> = [(model, 0)]
  for choice in choices {
    bumps = model.bumps()
    bump: Bump? = match (choice % 3, hint_for(game, level.par, none)) {
      (1, some(:play(move, _))) => bumps.first_where(it => move == nudge_of(it))
      (2, _) => bumps[Int(choice) / 3 % bumps.size]
      else => none
    }

    if not game.play(bump.map(nudge_of)) { break }
    model = model.next(bump)
    if bump is not none { nudges += 1 }
    history.push((model, nudges))
  }

  if game.outcome() == :won {
    expect hint_for(game, level.par, none) is none
    return
  }

  latest = List.filled_by(history.size, turn => turn).last_where(turn => {
    (then, spent) = history[turn]
    spent <= level.par and then.can_win(level.puzzle, turn, level.par - spent)
  }) else panic("par can be matched from the start")

  if latest < game.turn() {
    expect hint_for(game, level.par, none) == :go_back(latest)
    game.rewind(latest)
  }

  while hint_for(game, level.par, none) is some(:play(move, _)) { expect game.play(move) }
  expect game.outcome() == :won and game.nudge_count() == level.par
}

// The months that have been played, and apart from those, the bump that's planned for each turn.
data Diary { goal: Puzzle, made: List<Bump?> = [], planned: Map<Int, Bump> = Map() }

// Each month's sky up to the last night's, with the bump that works in it.
fn Diary.months(self) -> List<(Model, Bump?)> {
  var model = model_of(@goal.start), months = List<(Model, Bump?)>()
  for turn in 0..=@goal.nights[2].turn {
    wanted: Bump? = if turn < @made.size { @made[turn] } else { @planned.get(turn) }
    bump = model.bumps().first_where(it => wanted == it)
    months.push((model, bump))
    model = model.next(bump)
  }

  months
}

fn Diary.is_over(self) -> Bool {
  @made.size == @goal.nights[2].turn or @goal.nights.any(night => {
    night.turn <= @made.size and @months()[night.turn].0.shower() < night.grains
  })
}

// Plays every month before `turn`, unless the game ends first. Each promise that's kept on the way
// is listed with its night's turn and shower.
fn Diary.play_to(edit self, turn: Int) -> List<(Int, Int, Int)> {
  (now, months) = (@made.size, @months())
  while @made.size < turn and not @is_over() {
    _ = @planned.swap_remove(@made.size)
    @made.push(months[@made.size].1)
  }

  var kept = List<(Int, Int, Int)>()
  for index, night in @goal.nights {
    grains = months[night.turn].0.shower()
    if now < night.turn <= @made.size and grains >= night.grains {
      kept.push((index, night.turn, grains))
    }
  }

  kept
}

type Planning =
  | aim(month: u8, choice: u8)
  | clear(month: u8)
  | play
  | play_to(month: u8)
  | go_back(month: u8)

// Carries on from each shower, as the page does.
fn showers_on_the_way(edit plan: Plan, turn: Size) -> List<(Int, Int, Int)> {
  var seen = List<(Int, Int, Int)>()
  while plan.game.turn() < turn and plan.play_toward(turn) is some(index) {
    seen.push((index, plan.game.turn(), plan.game.sky().shower()))
  }

  seen
}

fn Diary.take_step(edit self, edit plan: Plan, step: Planning) {
  (now, months) = (@made.size, @months())
  months_left = months.size - 1 - now
  match step {
    :aim(month, choice) => if months_left > 0 {
      turn = now + Int(month) % months_left
      bumps = months[turn].0.bumps()
      bump = bumps[Int(choice) % bumps.size]
      @planned[turn] = bump
      plan.set(turn, nudge_of(bump))
    }
    :clear(month) => if months_left > 0 {
      turn = now + Int(month) % months_left
      _ = @planned.swap_remove(turn)
      plan.set(turn, none)
    }
    :play => {
      expect plan.play() != @is_over()
      if @is_over() { return }
      @made.push(months[now].1)
      _ = @planned.swap_remove(now)
    }
    :play_to(month) => if not @is_over() {
      turn = now + 1 + Int(month) % months_left
      expect showers_on_the_way(edit plan, turn) == @play_to(turn)
    }
    :go_back(month) => {
      turn = Int(month) % (now + 1)
      for undone in turn..now {
        if @made[undone] is some(bump) { @planned[undone] = bump }
      }

      @made.truncate(turn)
      plan.rewind(turn)
    }
  }
}

test "a plan has the model's nudges, skies and score, however it's changed, played and undone" (
  number: u8,
  script: List<Planning>,
) {
  set_time_limit(120s)
  goal = levels.charted[Int(number) % levels.charted.size].puzzle
  var plan = Plan(Game(goal)), diary = Diary { goal }
  for step in script {
    diary.take_step(edit plan, step)
    (months, forecast) = (diary.months(), plan.forecast())
    expect plan.game.moves == diary.made.map(bump => bump.map(nudge_of))
    expect plan.planned_count() == months[diary.made.size..].count(it => it.1 is not none)
    for turn, (model, _) in months {
      expect model_of(forecast.sky_on(turn)) == model
      expect plan.nudge_on(turn) == diary.planned.get(turn).map(nudge_of)
    }
  }
}

// A random plan seldom keeps a promise, so this one is a win in par with at most one nudge cleared.
test "playing from any month to any other shows the model's showers, and stops where it does" (
  number: u8,
  cleared: u8?,
  months: (u8, u8),
) {
  set_time_limit(120s)
  level = levels.charted[Int(number) % levels.charted.size]
  var plan = Plan(Game(level.puzzle)), diary = Diary { goal: level.puzzle }
  for turn in 0..level.puzzle.last_turn() {
    if hint_for(plan.played_to(turn), level.par, none) is some(:play(some(nudge), _)) {
      plan.set(turn, nudge)
      diary.planned[turn] = diary.months()[turn].0.bumps().first_where(it => nudge_of(it) == nudge)
        else panic("the model allows a hint's nudge")
    }
  }

  if cleared is some(month) { diary.take_step(edit plan, :clear(month)) }
  for month in [months.0, months.1] {
    diary.take_step(edit plan, :play_to(month))
    expect plan.game.moves == diary.made.map(bump => bump.map(nudge_of))
  }
}

// Each of `looks` says whether to play the month that a hint has planned, or just to look on.
test "whatever is planned and whichever month is shown, following the hints wins in exactly par" (
  number: u8,
  script: List<Planning>,
  month: u8,
  looks: List<Bool>,
) {
  set_time_limit(120s)
  level = levels.charted[Int(number) % levels.charted.size]
  var plan = Plan(Game(level.puzzle)), diary = Diary { goal: level.puzzle }
  for step in script { diary.take_step(edit plan, step) }
  var shown = plan.game.turn() + Int(month) % (level.puzzle.last_turn() + 1 - plan.game.turn())
  if plan.played_to(shown).outcome() == :won { return }
  if hint_on(plan, shown, level.par) is some(:go_back(turn)) {
    plan.rewind(turn)
    shown = turn
  }

  for turn in shown..level.puzzle.last_turn() {
    given = hint_on(plan, turn, level.par) else panic("the plan hasn't won yet")
    expect given is :play(_, _)
    adopt(edit plan, turn, given)
    if looks.get(turn) != true { expect plan.play() }
  }

  while plan.play() {}
  expect plan.game.outcome() == :won and plan.game.nudge_count() == level.par
}

// Follows every way to par from the month that `diary` has reached, and returns how many there are.
fn try_hints_on_each_way(diary: Diary, plan: Plan, par: Int) -> Int {
  (turn, spent) = (diary.made.size, diary.made.count(bump => bump is not none))
  if turn == diary.goal.last_turn() { return 1 }
  model = diary.months()[turn].0
  (unplanned, left) = (hint_on(plan, turn, par), par - spent)
  var bumps: List<Bump?> = [none], ways = 0
  bumps.append(model.bumps().map(bump => some(bump)))
  for bump in bumps {
    var planned = copy plan
    planned.set(turn, bump.map(nudge_of))
    after = if bump is none { left } else { left - 1 }
    if after >= 0 and model.next(bump).can_win(diary.goal, turn + 1, after) {
      expect hint_on(planned, turn, par) == :play(bump.map(nudge_of), left)
      ways += try_hints_on_each_way(Diary { ..diary, made: diary.made + [bump] }, planned, par)
    } else {
      expect hint_on(planned, turn, par) == unplanned
    }
  }

  ways
}

test "a hint is the planned move just when the model can still win in par after it" {
  set_time_limit(240s)
  level = each(levels.charted)
  start = Plan(Game(level.puzzle))
  expect try_hints_on_each_way(Diary { goal: level.puzzle }, start, level.par) >= 1
}

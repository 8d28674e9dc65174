// The game that's being played, the nudges that are planned for it, and the month that's shown.
import storage
import ./frames { prefers_stillness }
import ./friends { Friend }
import ./picture/motion { Motion }
import ./rules/game { Game }
import ./rules/hint { Hint, adopt, hint_on }
import ./rules/levels { LevelNumber }
import ./rules/plan { Plan }
import ./rules/progress { Progress, stars_for }
import ./rules/sky { Nudge }
import ./rules/tracks { Direction, Place }
import ./rules/unfinished { Unfinished }

live saved = storage.slot("progress", Progress {})
pub live progress = @saved.value

// These are saved apart, so that moves which can't be read don't take the stars with them.
live saved_games = storage.slot("games", Unfinished {})

// Another tab may open another level, so the saved one is only read when the page loads.
pub var level_number: LevelNumber = @progress.level
pub live level = levels.numbered(@level_number)
pub var plan = @saved_games.value.resume(@level_number, @level.puzzle)
pub live game = @plan.game
pub live outcome = @game.outcome()
pub live stars = stars_for(@game.nudge_count(), @level.par)

// The game as it would be after the whole plan.
pub live forecast = @plan.forecast()

// The month that's on the chart, which is this one unless the player is looking ahead.
pub var shown_turn: Size = @game.turn()
pub live shown_game = @plan.played_to(@shown_turn)
pub live sky = @shown_game.sky()
pub live is_looking_ahead = @shown_turn > @game.turn()
pub live can_plan = @outcome == :playing and @shown_turn < @game.puzzle.last_turn()

// The shown month's planned nudge, unless it's idle. Its clump is always the selected one.
pub live nudge: Nudge? = if @can_plan { @forecast.moves[@shown_turn] } else { none }
pub live is_idle = @can_plan and @nudge is none and @plan.nudge_on(@shown_turn) is not none
pub var selected: Place? = @nudge?.from

// A hint is shown until the plan or the month changes.
pub var hint: Hint? = none

// A move is made at once, and this is the chart catching up with it.
pub var motion: Motion? = none

// The friend whose promise has just been kept. No more months go by until their shower is seen.
pub var guest: Friend? = none
pub live watching: Friend? = if @motion is none { @guest } else { none }

// The month to carry on towards once that shower is closed. It isn't saved, so a reload plays no
// more.
var destination: Size? = none

// The page's tests check these after every event.
tested claim @game.puzzle == @level.puzzle
tested claim @shown_turn == @game.turn() or can_look_at(@shown_turn)

tested claim if @selected is some(place) { @can_plan and @sky.clump_at(place) is not none }

tested claim if @nudge is some(planned) { @selected == planned.from and @sky.allows(planned) }

// A hint is never left over from another move or another plan.
tested claim if @hint is some(:play(move, _)) { @nudge == move }
tested claim @hint is none or @hint == hint_on(@plan, @shown_turn, @level.par)

// A friend only sees a shower on their own night, and only if it's as strong as was promised.
tested claim if @guest is some(friend) {
  night = @game.puzzle.nights[Int(friend)]
  night.turn == @game.turn() and @game.sky().shower() >= night.grains
}

// Only a shower holds up the months that were asked for, so nothing else can set them going again.
tested claim if @destination is some(turn) {
  @watching is not none and @outcome == :playing and @game.turn() < turn
}

// The chart and the night sky both wait for the motion, so it's never left with nothing to end it.
tested claim if @motion is not none { play_out.running and not @is_looking_ahead }

pub fn can_look_at(turn: Int) -> Bool {
  @outcome == :playing and @game.turn() <= turn <= @game.puzzle.last_turn()
}

// This cuts short a month that's playing out, but not the shower that it brings.
pub fn look_at(turn: Int) {
  if turn == @shown_turn or not can_look_at(turn) { return }
  stop_motion()
  show_month(turn)
}

pub fn return_to_present() { look_at(@game.turn()) }

pub fn select(place: Place?) {
  @selected = if @can_plan { place } else { none }
  plan_month(none)
}

// Plans a nudge for the selected clump, or with none, plans to leave it alone.
pub fn aim(direction: Direction?) {
  @hint = none
  if @selected is none { return }
  plan_month(if direction is some(side) { nudge_toward(side) } else { none })
}

fn plan_month(move: Nudge?) {
  @hint = none
  if not @can_plan or @plan.nudge_on(@shown_turn) == move { return }
  @plan.set(@shown_turn, move)
  save_plan()
}

// Takes back some picking and aiming in the month that's shown.
pub fn restore(earlier_plan: Plan, earlier_pick: Place?, earlier_hint: Hint?) {
  if earlier_plan.game != @game { panic("restoring a plan never changes the months played") }
  if @plan != earlier_plan {
    @plan = earlier_plan
    save_plan()
  }

  @selected = earlier_pick
  @hint = earlier_hint
}

pub fn toggle_aim(direction: Direction) {
  aim(if @nudge?.direction == direction { none } else { direction })
}

pub fn nudge_toward(direction: Direction) -> Nudge? {
  wanted = Nudge { from: try @selected, direction }
  if @sky.allows(wanted) { wanted } else { none }
}

// This plans the hint's move, and leaves it to the player to make.
pub fn ask_for_hint() {
  found = hint_on(@plan, @shown_turn, @level.par) else return
  if found is :play(_, _) {
    adopt(edit @plan, @shown_turn, found)
    show_month(@shown_turn)
    save_plan()
  }

  @hint = found
}

// What the main button and its key do.
pub fn go_on() {
  if @is_looking_ahead { return_to_present() } else { play_month() }
}

fn play_month() {
  if @guest is not none or @outcome != :playing { return }
  month = Motion(@sky, @nudge)
  play_toward(@game.turn() + 1)
  play_out(month)
}

pub fn play_to_month_shown() {
  if @is_looking_ahead and @guest is none { play_toward(@shown_turn) }
}

fn play_toward(turn: Size) {
  @guest = @plan.play_toward(turn).map(index => Friend.all[index])
  @destination = if @guest is not none and @game.turn() < turn { turn } else { none }
  show_month(@game.turn())
  if @outcome == :won { save_win() }
  save_game()
}

fn save_win() {
  (number, earned) = (@level_number, @stars)
  @saved.change(it => it.record_win(number, earned))
}

fn save_game() {
  (number, current) = (@level_number, @plan)
  @saved_games.change(it => it.keep(number, current))
}

fn save_plan() {
  (number, current) = (@level_number, @plan)
  @saved_games.change(it => it.keep_plan(number, current))
}

pub fn stop_watching() {
  @guest = none
  if @destination is some(turn) { play_toward(turn) }
}

action play_out(month: Motion) {
  restart if running

  if not prefers_stillness() { await animate(month) }
  @motion = none
}

fn animate(month: Motion) {
  @motion = month
  start = await Window.next_frame()
  loop {
    seconds = (await Window.next_frame() - start) / 1000.0
    if seconds >= month.duration() { break }
    @motion = Motion { ..month, seconds }
  }
}

fn stop_motion() {
  play_out.stop()
  @motion = none
}

fn show_month(turn: Size) {
  @shown_turn = turn
  @selected = @nudge?.from
  @hint = none
}

// Drops whatever belonged to the month that the game has just left.
fn settle() {
  stop_motion()
  @guest = none
  @destination = none
  show_month(@game.turn())
}

pub fn rewind(turn: Size) {
  @plan.rewind(turn)
  settle()
  save_game()
}

pub fn undo() {
  if @game.turn() > 0 { rewind(@game.turn() - 1) }
}

pub fn start_over() {
  @plan = Plan(Game(@level.puzzle))
  settle()
  save_game()
}

pub fn open_level(number: LevelNumber) {
  @level_number = number
  @plan = @saved_games.value.resume(number, @level.puzzle)
  settle()
  @saved.change(it => it.level = number)
}

pub fn open_next_level() { open_level(@level_number + 1) }

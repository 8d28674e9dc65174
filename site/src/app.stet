import icons { Icon }
import ./input/keys
import ./input/presses
import ./session
import ./views/atlas { Atlas }
import ./views/backdrop { Backdrop }
import ./views/board { Board }
import ./views/calendar { Calendar }
import ./views/controls { Controls }
import ./views/help { Help }
import ./views/night { NightView }
import ./views/promises { Promises }
import ./views/wording { nudges_text }

view Page() {
  <main class="observatory dark" on.mount={presses.watch()} on.keydown={keys.press(event)}>
    <Backdrop/>
    <Masthead/>
    <Briefing/>
    <Board/>
    <Controls/>
    <Calendar/>
    // One shower can follow straight on from another, and each paints its own scenery.
    if session.watching is some(guest) { <NightView key={guest} guest={guest}/> }
  </main>
}

view Masthead() {
  var shows_atlas = false
  var shows_help = false

  <header>
    <h1>"Arrange a Meteor Shower"</h1>
    <button class="ghost" on.click={@shows_atlas = true}>
      <Icon name={icons.telescope}/>"Skies"
    </button>
    <button class="ghost icon" aria-label="How to play" on.click={@shows_help = true}>
      <Icon name={icons.circle_question_mark}/>
    </button>
  </header>
  if @shows_atlas { <Atlas on.close={@shows_atlas = false}/> }
  if @shows_help { <Help on.close={@shows_help = false}/> }
}

view Briefing() {
  <section class="briefing">
    <div class="heading">
      <h2>"{session.level_number}. {session.level.title}"</h2>
      <Score/>
    </div>
    <p class="advice">{session.level.advice}</p>
    <Promises/>
  </section>
}

view Score() {
  live planned = session.plan.planned_count()

  <p class="score">
    "{nudges_text(session.game.nudge_count())} "
    <span>
      if @planned > 0 { "+ {@planned} planned " }
      "· par {session.level.par}"
    </span>
  </p>
}

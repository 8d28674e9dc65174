import icons { Icon }
import ./session
import ./views/atlas { Atlas }
import ./views/backdrop { Backdrop }
import ./views/board { Board }
import ./views/calendar { Calendar }
import ./views/controls { Controls }
import ./views/night { NightView }
import ./views/promises { Promises }
import ./views/wording { nudges_text }

view Page() {
  <main class="observatory dark">
    <Backdrop/>
    <Masthead/>
    <Briefing/>
    <Board/>
    <Controls/>
    <Calendar/>
    if session.watching is some(guest) { <NightView guest={guest}/> }
  </main>
}

view Masthead() {
  var shows_atlas = false

  <header>
    <h1>"Arrange a Meteor Shower"</h1>
    <button class="ghost" on.click={@shows_atlas = true}>
      <Icon name={icons.telescope}/>"Skies"
    </button>
  </header>
  if @shows_atlas { <Atlas on.close={@shows_atlas = false}/> }
}

view Briefing() {
  <section class="briefing">
    <div class="heading">
      <h2>"{session.level_number}. {session.level.title}"</h2>
      <p class="score">"{nudges_text(session.game.nudge_count())} · par {session.level.par}"</p>
    </div>
    <p class="advice">{session.level.advice}</p>
    <Promises/>
  </section>
}

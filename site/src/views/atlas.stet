// The list of levels, which the page calls skies.
import widgets/dialog
import ../rules/levels { LevelNumber }
import ../session
import ./rating { Rating }

pub view Atlas(on.close) {
  <dialog.Dialog class="roomy" aria-label="Choose a sky" on.close={on.close()}>
    <h2>"Choose a sky"</h2>
    <ol>
      for number in 1..=session.progress.next_uncharted() {
        <li><Entry number={number} on.open={on.close()}/></li>
      }
    </ol>
    <footer><button on.click={on.close()}>"Close"</button></footer>
  </dialog.Dialog>
}

view Entry(number: LevelNumber, on.open) {
  live stars = session.progress.stars_on(number)

  <button
    class="plain"
    aria-label="Sky {number}, {levels.title_of(number)}, {@stars} of 3 stars"
    aria-current={number == session.level_number}
    on.click={
      is_under_way = number == session.level_number and session.outcome != :won
      if is_under_way { session.return_to_present() } else { session.open_level(number) }
      on.open()
    }
  >
    <small>"Sky {number}"</small>
    <strong>{levels.title_of(number)}</strong>
    <Rating stars={@stars}/>
  </button>
}

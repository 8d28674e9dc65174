// The view from the hill on a night when a promise is kept.
import browser
import widgets/dialog
import ../frames { paint_at_each_size, paint_each_frame }
import ../friends { Friend, shower_date, shower_name }
import ../picture/night_sky
import ../rules/earth { Month }
import ../session
import ./rating { Rating }
import ./wording { verdict }

pub view NightView(guest: Friend) {
  live month = session.game.sky().month
  live is_won = session.outcome == :won
  live grains = session.game.sky().shower()

  <dialog.Dialog class="night" aria-label="The night sky" on.close={session.stop_watching()}>
    <Scenery month={@month} grains={@grains} guest={guest}/>
    <div class="caption {guest.name}">
      <h2>"The {shower_name(@month)}, {shower_date(@month)}"</h2>
      <p class="strength">
        "Earth runs through {@grains.with_noun("grain", "grains")} of comet dust."
      </p>
      <p class="remark">"“{remark(guest, @grains)}” says {guest.title}."</p>
      <div class="row">
        <button
          class.primary={not @is_won}
          autofocus={not @is_won}
          on.click={session.stop_watching()}
        >
          "Back to the chart"
        </button>
        if @is_won {
          <button class="primary" autofocus on.click={session.open_next_level()}>"Next sky"</button>
        }
      </div>
    </div>
    if @is_won {
      <div class="verdict"><Rating stars={session.stars}/><p>{verdict()}</p></div>
    }
  </dialog.Dialog>
}

view Scenery(month: Month, grains: Int, guest: Friend) {
  <div role="img" aria-label="Four friends on a hill watch meteors fall">
    <canvas
      id="night-sky"
      on.mount={await paint_at_each_size(element, pen => night_sky.paint_background(pen, month))}
    ></canvas>
    <canvas
      id="meteors"
      on.mount={await paint_each_frame(element, (pen, seconds) => {
        night_sky.paint_shower(pen, month, grains, guest, seconds)
      })}
    ></canvas>
    <canvas
      on.mount={await paint_at_each_size(element, pen => night_sky.paint_foreground(pen, guest))}
    ></canvas>
  </div>
}

table remark(friend: Friend, grains: Int) -> Str {
  :mira | 0..=3 => "There! And another, over the pines!"
  :mira | 4..=7 => "I've already run out of wishes,"
  :mira | _     => "You might have warned me to bring an umbrella,"
  :theo | 0..=3 => "I take back what I said about the cold,"
  :theo | 4..=7 => "Once was luck. How are you doing this?"
  :theo | _     => "Nobody at work is going to believe this,"
  :juno | 0..=3 => "Just a few, and all for us,"
  :juno | 4..=7 => "Let's stay until it gets light,"
  :juno | _     => "The whole sky is falling! Same time next year?"
}

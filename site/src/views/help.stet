import widgets/dialog
import widgets/shortcuts
import ../input/keys
import ../rules/giant { large_clump }

pub view Help(on.close) {
  <dialog.Dialog class="roomy" aria-label="How to play" on.close={on.close()}>
    <h2 tabindex="-1" autofocus>"How to play"</h2>
    <p>
      "Bring enough comet dust to Earth on all three promised nights. Matching par earns three stars, and up to two nudges more earns two. Hints are free, and they aim for par."
    </p>
    <ul>
      <li>
        <span class="mark dust" aria-hidden="true">"5"</span>
        <p>
          <strong>"Nudge one clump a month, or wait for free. "</strong>
          "Drag it to a touching track, and check the calendar before you go on. Each track then carries its dust 3, 2, 2 or 1 stops, from the inside out."
        </p>
      </li>
      <li>
        <span class="mark crossing" aria-hidden="true">"Aug"</span>
        <p>
          <strong>"Earth goes one stop a month. "</strong>
          "There's a shower when it stops on the same crossing as some dust. The shower is as strong as the grains there, and doesn't use them up."
        </p>
      </li>
      <li>
        <span class="mark ring mira"></span>
        <p>
          <strong>"Aim for the rings. "</strong>
          "Dust in a dashed ring will drift to that color's night. A ring is hidden while the giant would catch its dust on the way."
        </p>
      </li>
      <li>
        <span class="mark giant"></span>
        <p>
          <strong>"The giant goes two stops, the other way. "</strong>
          "It passes any dust that sets out from an orange stop, and flings it two tracks inward. A clump of {large_clump} or more splits between the two inner tracks."
        </p>
      </li>
      <li>
        <span class="mark dust" aria-hidden="true">"2+3"</span>
        <p>
          <strong>"No grain is ever lost. "</strong>
          "Clumps that end a month on the same stop stick together."
        </p>
      </li>
      <li>
        <span class="mark ahead" aria-hidden="true">"May"</span>
        <p>
          <strong>"Look ahead, and plan every month. "</strong>
          "Press a month in the calendar, or Earlier and Later, and aim a clump there. Nothing counts until you play the months. Going back keeps your nudges as a plan, and Start over clears it."
        </p>
      </li>
      <li>
        <span class="mark ahead" aria-hidden="true">"P"</span>
        <p>
          <strong>"Play to the month that you're looking at. "</strong>
          "While you look ahead to May, “Play to May” plays every month before it, with your planned nudges. It pauses for each friend's shower, and stops if you miss a night."
        </p>
      </li>
      <li>
        <span class="mark idle" aria-hidden="true">"inward"</span>
        <p>
          <strong>"A planned nudge moves whatever is on its stop. "</strong>
          "If no dust will be there, it's struck through in the calendar, and that month is a free wait. Pick a clump in that month to clear it."
        </p>
      </li>
    </ul>
    <shortcuts.Sheet commands={keys.commands}/>
    <footer><button on.click={on.close()}>"Close"</button></footer>
  </dialog.Dialog>
}

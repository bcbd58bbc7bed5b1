import widgets/dialog
import widgets/shortcuts
import ./eclipse { early_veer_step, late_veer_step, rounds }
import ./keys

pub view Help(on.close) {
  <dialog.Dialog class="help" aria-label="The rules" on.close={on.close()}>
    <h2 tabindex="-1" autofocus>"How to play"</h2>
    <div class="topics">
      <section>
        <h3>"Pick, pin and pass"</h3>
        <p>
          "In each of {rounds} rounds, everyone keeps one cutout from their pack, pins it against their "
          "sun for good, and passes the rest to the left. Cutouts may overlap, or hang off the edge."
        </p>
        <h3>"Mind the moon"</h3>
        <p>
          "The moon hides more after every round, and veers left or right after rounds "
          "{early_veer_step} and {late_veer_step}. Only the cells that are lit at the end will count. "
          "Your rivals see the same forecast as you, and take whatever they expect to gain the most."
        </p>
        <Legend/>
      </section>
      <section>
        <h3>"Controls"</h3>
        <p>
          "With a mouse, pick a card and click the sun. With a finger, slide on the sun and press Pin."
        </p>
        <p>
          "With keys, "
          <kbd>"1"</kbd>
          " to "
          <kbd>"9"</kbd>
          " pick a card, and "
          <kbd>"Enter"</kbd>
          " pins it."
        </p>
        <shortcuts.Sheet commands={keys.handling}/>
      </section>
    </div>
    <div class="topics">
      <section>
        <h3>"Expected scores"</h3>
        <p>
          "Under each sun is the final score of its pieces so far, averaged over the ways that the "
          "moon may still go."
        </p>
        <h3>"Notes"</h3>
        <p>
          "The results compare each of your picks with a master's, from the same pack and by the "
          "same forecast. Your gains and the moon's luck add up to your score. Choose a note to see "
          "it on your sun: your piece is striped, and a better one has diamonds."
        </p>
        <p>
          "Scored is what each cutout came to in the final light: +1 for each lit cell in the "
          "request, and −1 for each outside it. Where yours overlap, a cell counts for the one that "
          "you pinned first, so the total is your score."
        </p>
      </section>
      <section>
        <h3>"Practice"</h3>
        <p>
          "From a chosen note, play on under the same moon. A practice earns no star, and Back to my "
          "game returns to your real results."
        </p>
        <h3>"Shadows only"</h3>
        <p>"This switch in the results leaves just shadow and sunlight on the suns."</p>
      </section>
    </div>
    <button class="primary" on.click={on.close()}>"On with the show"</button>
  </dialog.Dialog>
}

view Legend() {
  <ul>
    <li><i class="bare"></i>"The request, waiting for a shadow"</li>
    <li><i class="matched"></i>"A match: +1, however many layers cover it"</li>
    <li><i class="spilled"></i>"A spill outside the request: −1"</li>
    <li><i class="at-risk"></i>"At risk from the moon: a full dot is certain"</li>
  </ul>
}

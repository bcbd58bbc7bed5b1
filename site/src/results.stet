// The panel that gives the verdict, and replays the eclipse.
import icons { Icon }
import ./eclipse { Step, rounds }
import ./first_second
import ./game { Game }
import ./links
import ./notebook { Notebook }
import ./practice_bar { PracticeBar }
import ./replay { Replay }
import ./session
import ./words

// `real_score` is none unless this game was a practice.
pub view Results(finished: Game, real_score: Int?, edit replay: Replay, on.practice: Step) {
  live yours = finished.tally(:you, rounds)
  live swallowed = finished.swallowed(:you)
  live guards = first_second.guards()
  var uncopied_link: Text? = none

  <section class="panel results" aria-label="Results" data-drops-presses={@guards.is_shielded}>
    if real_score is not none { <PracticeBar/> }
    <div>
      <p class="eyebrow">"Deal {finished.setup.deal}, against {finished.setup.skill.name}"</p>
      <h1 tabindex="-1" autofocus>{words.verdict(finished.leaders(), finished.setup.request)}</h1>
    </div>
    <button class="primary" disabled={@guards.is_settling} on.click={session.leave()}>
      "Play again"
    </button>
    <ul>
      <li>
        <b>{words.number(@yours.score())}</b>" "
        <span>"scored, out of a possible {@yours.perfect_score()}"</span>
      </li>
      if real_score is some(score) {
        <li><b>{words.number(score)}</b>" "<span>"scored in your real game"</span></li>
      }
      <li><b>"{@swallowed.matched}"</b>" "<span>"of your matches went under the moon"</span></li>
      <li><b>"{@swallowed.spilled}"</b>" "<span>"of your spills went with them"</span></li>
    </ul>
    <label class="replay" class.is-settling={@guards.is_settling}>
      "Replay the eclipse"
      <input
        type="range"
        aria-label="Replay the eclipse"
        aria-valuetext={words.moment(@replay.step())}
        min="0"
        max={rounds}
        value={@replay.step()}
        on.input={@replay.slide_to(value)}
      />
      <small>{words.moment(@replay.step())}</small>
    </label>
    <label>
      <input
        type="checkbox"
        role="switch"
        checked={@replay.is_shadows_only()}
        on.change={@replay.set_shadows_only(checked)}
      />
      "Shadows only"
    </label>
    <Notebook
      finished={finished}
      chosen={@replay.note()}
      on.choose={@replay = :before(value)}
      on.practice={on.practice(value)}
    />
    <button on.click={@uncopied_link = await links.share(finished.setup)}>
      <Icon name={icons.link}/>"Challenge a friend to this deal"
    </button>
    if @uncopied_link is some(link) {
      <label>"Send your friend this link" <input readonly autofocus value={link}/></label>
    }
  </section>
}

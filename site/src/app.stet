// Shadows for the Eclipse: a drafting game that's played against a shrinking sun.
import browser
import widgets/dialog
import widgets/toasts
import widgets/tooltips
import ./aiming { AimingPad }
import ./eclipse { Step, rounds }
import ./hand
import ./keys
import ./links { BrowserCopier, Copier }
import ./menu { Menu }
import ./play { Play }
import ./presses
import ./replay { Replay }
import ./results { Results }
import ./saved_wins
import ./saving
import ./session
import ./sitting { Sitting }
import ./sound { BrowserGong, Gong }
import ./theater { Theater }
import ./toolbar { Toolbar }

// An unfinished game is forgotten, or replaced by a new one, only if you've agreed to leave it.
claim before saving.forget_game(_) {
  session.find_unfinished returned none or dialog.confirm returned true
}

claim before session.start(_) {
  session.find_unfinished returned none or dialog.confirm returned true
}

claim before Sitting.end_practice() {
  session.find_unfinished returned none or dialog.confirm returned true
}

// A win is recorded only if the round that was just played earned it, which a practice's never
// does.
claim before saved_wins.add(win) { Sitting.play returned some(win) }

with Copier = BrowserCopier {}
with Gong = BrowserGong {}

// This is the key of every screen, so none of their state outlasts a Back or Forward.
var returns = 0

// Back and Forward can bring back a page with its vars as they were, though the tab's game has gone
// on in another page since.
task hear_returns {
  window.on_pageshow(event => if event.persisted { start_over() })
  window.on_popstate(_ => start_over())
}

fn start_over() {
  session.reopen()
  aiming.forget_mouse()
  @returns += 1
}

view Page() {
  task hear_presses { presses.listen() }

  <main
    class="dark"
    on.keydown={keys.press(event)}
    on.pointermove={aiming.watch_mouse(event)}
    on.pointerleave={aiming.lose_mouse(event)}
  >
    <Screen key={@returns}/>
    <dialog.ConfirmDialog/>
    <tooltips.Tooltips/>
    <toasts.ToastList/>
  </main>
}

view Screen() {
  <Toolbar/>
  if session.current is some(current) {
    <Performance key={current.is_practice()} current={current}/>
  } else {
    <Menu/>
  }
}

view Performance(current: Sitting) {
  live playing = current.shown()
  var replay = Replay.at(rounds)

  fn practice_from(step: Step) {
    @replay = :at(rounds)
    session.practice_from(step)
  }

  <div class="sky">
    <Theater
      shown={@playing}
      step={min(@playing.draft.step, @replay.step())}
      held={hand.held}
      note={@replay.note()}
      is_shadows_only={@replay.is_shadows_only()}
      is_curtain_call={@playing.draft.is_over()}
    >
      if not @playing.draft.is_over() { <AimingPad/> }
    </Theater>
  </div>
  if @playing.draft.is_over() {
    <Results
      finished={@playing}
      real_score={if current.is_practice() { current.real.score(:you) } else { none }}
      replay={edit @replay}
      on.practice={practice_from(value)}
    />
  } else {
    <Play playing={@playing} is_practice={current.is_practice()}/>
  }
}

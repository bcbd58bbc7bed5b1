// Shadows for the Eclipse: a drafting game that's played against a shrinking sun.
import ./aiming { AimingPad }
import ./game { Game }
import ./menu { Menu }
import ./play { Play }
import ./session
import ./theater { Theater }

view Page() {
  <main class="dark" on.pointerup={aiming.end_press()}>
    if session.current is some(playing) { <Performance playing={playing}/> } else { <Menu/> }
  </main>
}

view Performance(playing: Game) {
  <div class="sky"><Theater shown={playing} step={playing.draft.step}><AimingPad/></Theater></div>
  if not playing.draft.is_over() { <Play playing={playing}/> }
}

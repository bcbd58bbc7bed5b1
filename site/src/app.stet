// Shadows for the Eclipse: a drafting game that's played against a shrinking sun.
import widgets/dialog
import widgets/toasts
import widgets/tooltips
import ./aiming { AimingPad }
import ./eclipse { rounds }
import ./game { Game }
import ./keys
import ./links { BrowserCopier, Copier }
import ./menu { Menu }
import ./play { Play }
import ./replay { Replay }
import ./results { Results }
import ./saving
import ./session
import ./sound { BrowserGong, Gong }
import ./theater { Theater }
import ./toolbar { Toolbar }

// An unfinished game is forgotten, or replaced by a new one, only if you've agreed to leave it.
claim before saving.forget_game(_) {
  session.has_unfinished_game returned false or dialog.confirm returned true
}

claim before session.start(_) {
  session.has_unfinished_game returned false or dialog.confirm returned true
}

with Copier = BrowserCopier {}
with Gong = BrowserGong {}

view Page() {
  <main
    class="dark"
    on.keydown={keys.press(event)}
    on.pointermove={aiming.watch_mouse(event)}
    on.pointerleave={aiming.lose_mouse(event)}
  >
    <Toolbar/>
    if session.current is some(playing) { <Performance playing={playing}/> } else { <Menu/> }
    <dialog.ConfirmDialog/>
    <tooltips.Tooltips/>
    <toasts.ToastList/>
  </main>
}

view Performance(playing: Game) {
  var replay = Replay.at(rounds)

  <div class="sky">
    <Theater
      shown={playing}
      step={min(playing.draft.step, @replay.step())}
      note={@replay.note()}
      is_shadows_only={@replay.is_shadows_only()}
      is_curtain_call={playing.draft.is_over()}
    >
      if not playing.draft.is_over() { <AimingPad/> }
    </Theater>
  </div>
  if playing.draft.is_over() {
    <Results finished={playing} replay={edit @replay}/>
  } else {
    <Play playing={playing}/>
  }
}

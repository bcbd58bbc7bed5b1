// Shadows for the Eclipse: a drafting game that's played against a shrinking sun.
import ./menu { Menu }
import ./session
import ./theater { Theater }

view Page() {
  <main class="dark">
    if session.current is some(game) {
      <div class="sky"><Theater shown={game} step={game.draft.step}/></div>
    } else {
      <Menu/>
    }
  </main>
}

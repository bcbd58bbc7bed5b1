import ./game { Setup }
import ./theater { Theater }

live sample = game.rehearsal(Setup { deal: 3, request: :hare, skill: :apprentices })

view Page() {
  <main class="dark">
    <div class="sky"><Theater shown={@sample} step={5}/></div>
  </main>
}

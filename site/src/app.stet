import ./game { Game, Setup }
import ./lighting { Lighting }
import ./stage { Stage }
import ./stage_picture { Scene }

view Page() {
  live sample = Game(Setup { deal: 3, request: :hare, skill: :novices })

  <main class="dark" style.width="500px" style.margin="150px auto">
    <Stage
      scene={Scene {
        request: :hare,
        lighting: Lighting(@sample.course, 2),
        pieces: [@sample.pick_for(:you)],
      }}
    />
  </main>
}

// The sky, with a sun and a score for each puppeteer.
import browser
import ./draft { Puppeteer }
import ./eclipse { Step, rounds }
import ./game { Game }
import ./landscape
import ./lighting { Lighting }
import ./paint
import ./session
import ./scoring { Tally }
import ./stage_picture { Scene }
import ./words

// Packs travel from right to left.
const seats: List<Puppeteer> = [:vesper, :you, :moth]

// Shows a game as it stood at a step. The children lie over your sun.
pub view Theater(shown: Game, step: Step, children: view()) {
  live light = Lighting(shown.course, step)

  <div class="theater">
    <Backdrop darkness={F64(step) / F64(rounds)}/>
    for who in seats {
      <section class="booth {who.name}" aria-label={who.title}>
        <div class="stage">
          <Stage
            scene={Scene {
              who,
              request: shown.setup.request,
              lighting: @light,
              pieces: shown.draft.pieces.of(who)[..step],
              held: if who == :you { session.held } else { none },
            }}
          />
          if who == :you { children() }
        </div>
        <Plaque who={who} tally={shown.tally(who, step)}/>
      </section>
    }
  </div>
}

view Plaque(who: Puppeteer, tally: Tally) {
  <div class="plaque">
    <h2>"{who.title} " <b class="score">{words.number(tally.score())}</b></h2>
    <p><span>"{tally.matched} matched"</span>" "<span>"− {tally.spilled} spilled"</span></p>
  </div>
}

view Stage(scene: Scene) {
  live easel = paint.easel()

  task redraw {
    restart on scene, @easel.size

    pen = @easel.fresh_pen(stage_picture.width) else return
    stage_picture.draw(pen, scene)
  }

  <canvas
    role="img"
    aria-label="A {scene.request.name} on the sun, with {Int(scene.pieces.size).with_noun("cutout", "cutouts")} pinned"
    on.mount={@easel.mount(element)}
  ></canvas>
}

view Backdrop(darkness: F64) {
  live easel = paint.easel()

  task redraw {
    restart on darkness, @easel.size

    (width, height) = @easel.size
    pen = @easel.fresh_pen(width) else return
    landscape.draw(pen, width, height, darkness)
  }

  <canvas class="backdrop" aria-hidden="true" on.mount={@easel.mount(element)}></canvas>
}

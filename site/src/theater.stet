// The sky, with a sun and a score for each puppeteer.
import browser
import icons { Icon }
import ./cutouts { Piece }
import ./draft { Puppeteer }
import ./eclipse { Step, rounds }
import ./game { Game }
import ./landscape
import ./lighting { Lighting }
import ./notes { Note }
import ./outlook { Quarters }
import ./paint
import ./playback
import ./scoring { Tally }
import ./stage_picture { Scene }
import ./words

// Packs travel from right to left.
const seats: List<Puppeteer> = [:vesper, :you, :moth]

// Shows a game as it stood at a step. The children lie over your sun. At the curtain call, the
// winners' suns grow and are crowned, but a note on your sun needs the room that it had in play.
pub view Theater(
  shown: Game,
  step: Step,
  held: Piece? = none,
  note: Note? = none,
  is_shadows_only: Bool = false,
  is_curtain_call: Bool = false,
  children: view(),
) {
  live playhead = playback.playhead(step)
  live time = @playhead.time
  live last_step = @time.floor().to_int_clamped(0, rounds)
  live next_step = @time.ceil().to_int_clamped(0, rounds)
  live phase = @time - F64(@last_step)

  // The new pieces flash as they're pinned, and then the moon moves.
  live flash = playback.ease(F64(step) - @time, 0.5, 1.0)
  live last_light = Lighting(shown.course, @last_step)
  live next_light = Lighting(shown.course, @next_step)
  live light = @last_light.toward(@next_light, playback.ease(@phase, 0.15, 1.0))

  live winners: List<Puppeteer> = if is_curtain_call { shown.leaders() } else { [] }

  fn scene_for(who: Puppeteer) -> Scene {
    Scene {
      who,
      request: shown.setup.request,
      lighting: @light,
      pieces: shown.draft.pieces.of(who)[..step],
      flash: @flash,
      held: if who == :you { held } else { none },
      note: if who == :you { note } else { none },
      is_shadows_only,
    }
  }

  <div class="theater" class.curtain-call={is_curtain_call and note is none}>
    <Backdrop hour={:day} opacity={1.0}/>
    <Backdrop hour={:dusk} opacity={@time / F64(rounds)}/>
    for who in seats {
      <section class="booth {who.name}" class.winner={@winners.has(who)} aria-label={who.title}>
        <div class="stage">
          <Glow moon={@light.moon}/>
          <Stage scene={scene_for(who)}/>
          if who == :you { children() }
          if @winners.has(who) and step == rounds {
            <span class="crown"><Icon name={icons.crown}/></span>
          }
        </div>
        <Plaque
          who={who}
          tally={shown.tally(who, step)}
          expected={if step < rounds { shown.expected_score(who, step) } else { none }}
          pack_size={draft.pack_size - step}
        />
      </section>
    }
  </div>
}

view Plaque(who: Puppeteer, tally: Tally, expected: Quarters?, pack_size: Int) {
  <div class="plaque">
    <div class="pack" key={pack_size} role="img" aria-label="A pack of {pack_size}">
      for _ in 0..pack_size { <i></i> }
    </div>
    <h2>"{who.title} " <b class="score">{words.number(tally.score())}</b></h2>
    <p class="tally">
      <span>"{tally.matched} matched"</span>" "<span>"− {tally.spilled} spilled"</span>
    </p>
    if expected is some(score) {
      <p class="expected">"{words.from_quarters(score)} expected"</p>
    }
  </div>
}

view Stage(scene: Scene) {
  live easel = paint.easel()

  task redraw {
    restart on scene, @easel.size

    pen = @easel.fresh_pen(stage_picture.width) else return
    stage_picture.draw(pen, scene)
  }

  <canvas
    class="shadows"
    role="img"
    aria-label="A {scene.request.name} on the sun, with {Int(scene.pieces.size).with_noun("cutout", "cutouts")} pinned"
    on.mount={@easel.mount(element)}
  ></canvas>
}

view Glow(moon: eclipse.Moon) {
  live easel = paint.easel()

  task redraw {
    restart on moon, @easel.size

    pen = @easel.fresh_pen(stage_picture.width) else return
    stage_picture.draw_glow(pen, moon)
  }

  <canvas class="glow" aria-hidden="true" on.mount={@easel.mount(element)}></canvas>
}

view Backdrop(hour: landscape.Hour, opacity: F64) {
  live easel = paint.easel()

  task redraw {
    restart on hour, @easel.size

    (width, height) = @easel.size
    pen = @easel.fresh_pen(width) else return
    landscape.draw(pen, width, height, hour)
  }

  <canvas
    class="backdrop"
    style.opacity={opacity}
    aria-hidden="true"
    on.mount={@easel.mount(element)}
  ></canvas>
}

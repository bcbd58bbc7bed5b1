// The panel from which you pick and pin.
import icons { Icon }
import ./aiming
import ./cutouts { Cutout, Piece, Pose }
import ./eclipse { rounds }
import ./game { Game }
import ./hand
import ./practice_bar { PracticeBar }
import ./session
import ./thumbnail { Thumbnail }
import ./words

pub view Play(playing: Game, is_practice: Bool) {
  live step = playing.draft.step

  <section class="panel play" class.is-practice={is_practice} aria-label="Your pack">
    if is_practice { <PracticeBar/> }
    <div class="round" aria-live="polite">
      <h1>"Round {@step + 1} " <small>"of {rounds}"</small></h1>
      <p class="news">{words.pack_news(playing.draft)}</p>
    </div>
    <div class="cards" key={@step}>
      for place, cutout in playing.draft.packs.you key place {
        <Card cutout={cutout} number={place + 1}/>
      }
    </div>
    <Prospect playing={playing}/>
    <Tools/>
    <p class="forecast"><Icon name={icons.moon}/><span>{words.forecast(@step)}</span></p>
  </section>
}

view Card(cutout: Cutout, number: Int) {
  live pose = if hand.held is some(piece) and piece.cutout == cutout {
    some(piece.pose)
  } else {
    none
  }

  fn begin_drag(event: PointerEvent) {
    if aiming.is_finger(event) or event.button != 0 { return }
    hand.hold(cutout)
    aiming.press()
  }

  <button
    class="plain paper"
    aria-pressed={@pose is not none}
    on.pointerdown={begin_drag(event)}
    on.click={
      hand.hold(cutout)
      aiming.focus()
    }
  >
    <span class="key" aria-hidden="true">"{number}"</span>
    <Thumbnail cells={Piece { cutout, pose: @pose else Pose {} }.cells()} span={9.5}/>
    <span class="name">{cutout.title}</span>
  </button>
}

// Says what the held cutout would earn where it is.
view Prospect(playing: Game) {
  live now = playing.present_outlook(:you)
  live at_end = playing.outlook(:you)

  <div class="prospect" role="status">
    if hand.held is some(piece) {
      <Gain total={@now.gain(piece)} endings={1} label="right now"/>
      <Gain total={@at_end.gain(piece)} endings={@at_end.endings.size} label="expected at the end"/>
    } else {
      <p>"Pick a cutout to cover part of the orange {playing.setup.request.name}."</p>
    }
  </div>
}

view Gain(total: Int, endings: Int, label: Str) {
  <p class="gain">
    <b class.good={total > 0} class.bad={total < 0}>{words.average_gain(total, endings)}</b>
    " {label}"
  </p>
}

view Tools() {
  live is_empty_handed = hand.held is none
  live can_pin = hand.allows_pin_button(aiming.is_mouse_on_sun)

  <div class="tools">
    <button disabled={@is_empty_handed} on.click={hand.turn()}>
      <Icon name={icons.rotate_cw}/>"Turn"
    </button>
    <button disabled={@is_empty_handed} on.click={hand.flip()}>
      // This icon is named for its mirror's line.
      <Icon name={icons.flip_vertical_2}/>"Flip"
    </button>
    // Even a refused press takes the focus from the sun, which needs it back for Enter.
    <button
      class="primary"
      disabled={not @can_pin}
      on.pointerup={if not @can_pin { aiming.focus() }}
      on.click={session.pin()}
    >
      <Icon name={icons.pin}/>"Pin"
    </button>
  </div>
}

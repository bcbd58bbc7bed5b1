// The strip along the top of the sky.
import icons { Icon }
import ./hand
import ./help { Help }
import ./session
import ./sound

pub view Toolbar() {
  var shows_help = false
  live sound_label = if sound.is_on { "Mute" } else { "Unmute" }

  <header>
    <p class="hint">
      if hand.held is not none {
        <span class="for-mouse">
          "Click the sun to pin it. "
          <kbd>"R"</kbd>
          " or a right click turns, and "
          <kbd>"F"</kbd>
          " flips."
        </span>
        <span class="for-finger">"Slide on the sun, then press Pin."</span>
      }
    </p>
    <div class="buttons">
      <button
        class="ghost icon"
        aria-label="How to play"
        data-tip="How to play"
        on.click={@shows_help = true}
      >
        <Icon name={icons.circle_question_mark}/>
      </button>
      <button
        class="ghost icon"
        aria-label={@sound_label}
        data-tip={@sound_label}
        on.click={sound.toggle()}
      >
        <Icon name={if sound.is_on { icons.volume_2 } else { icons.volume_x }}/>
      </button>
      if session.is_under_way {
        <button
          class="ghost icon"
          aria-label="Leave the game"
          data-tip="Leave the game"
          on.click={session.leave()}
        >
          <Icon name={icons.log_out}/>
        </button>
      }
    </div>
  </header>
  if @shows_help { <Help on.close={@shows_help = false}/> }
}

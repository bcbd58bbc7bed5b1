// The label that heads a practice's panels, with the way back.
import icons { Icon }
import ./session

pub view PracticeBar() {
  <div class="practice">
    <strong>"Practice"</strong>
    <button on.click={session.back_to_real_game()}>
      <Icon name={icons.undo_2}/>"Back to my game"
    </button>
  </div>
}

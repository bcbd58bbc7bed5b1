// The results' first second. They appear where Pin and the sun were, so the rest of a double press
// could dismiss the verdict or rewind the suns. There are two guards, and they differ.
//
// - However the results open, even by a reload or Back to my game, they *settle*. Play again is
//   disabled, for the keys too, and the slider ignores the pointer. All else works at once.
// - A last pin also *shields* them, so that no click or tap in them does anything. The keys work.
import ./presses

const length = 1s

// The results have one of these each time that they open.
pub helper guards() {
  pub var is_settling = true
  pub live is_shielded = shield.running

  task settle {
    await sleep(length)
    @is_settling = false
  }
}

// The results can't tell what opened them, so the last pin starts this. It runs on if a key swaps a
// practice's results for the real game's.
pub action shield() {
  restart if running

  // On a slow phone, drawing the results could use up the whole second.
  await next_draw()

  // The pin's own press may have been outside the results.
  presses.spend_last_release()
  await sleep(length)
}

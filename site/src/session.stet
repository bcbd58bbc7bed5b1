// The game that's being played: beginning it, pinning in it, leaving it and reopening it.
import router
import widgets/dialog
import ./cutouts { Cutout }
import ./eclipse { Step }
import ./first_second
import ./game { Setup }
import ./hand
import ./links
import ./requests { Request }
import ./rivals { Skill }
import ./saved_wins
import ./saving
import ./sitting { Sitting }
import ./sound

pub var current: Sitting? = opening()

// This is false on the menu and in the results.
pub live is_under_way = @current is some(sitting) and not sitting.shown().draft.is_over()

// The cutout that's left in the last pack can't be picked.
pub live on_offer: List<Cutout> = if @is_under_way and @current is some(sitting) {
  sitting.shown().draft.packs.you
} else {
  []
}

fn opening() -> Sitting? {
  if links.challenge is none { saving.resume() } else { none }
}

// Every change to the game comes through here, so no cutout is held over from another round.
fn show(take next: Sitting?) {
  @current = next
  hand.empty()
}

fn save_game_and_wins(next: Sitting) {
  saving.save(next)
  saved_wins.retry()
}

// Starts over from the tab's save, as a page that's newly loaded does. An open question was about
// the game as it stood, so it goes unanswered.
pub fn reopen() {
  begin.stop()
  leave.stop()
  back_to_real_game.stop()
  if saving.catch_up() { saved_wins.retry() }
  show(opening())
}

// Behind a challenge's menu, the tab's game is only in its save.
pub fn find_unfinished() -> Sitting? {
  found = try (@current else saving.resume())
  if found.shown().draft.is_over() { none } else { found }
}

// Asks, if there's an unfinished game or practice to lose.
fn may_leave() -> Bool {
  unfinished = find_unfinished() else return true
  if unfinished.is_practice() {
    await ask_to_leave("practice", "This practice and your real game will both be lost.")
  } else {
    await ask_to_leave("eclipse", "Your shadow will be lost.")
  }
}

fn ask_to_leave(what: Str, detail: Str) -> Bool {
  await dialog.confirm(
    "Leave your unfinished {what}?",
    detail: detail,
    accept: "Leave",
    decline: "Stay",
  )
}

pub action begin(request: Request, skill: Skill) {
  skip if running

  if await may_leave() {
    deal = links.challenge?.deal else (1 + Random.below(game.last_deal))
    start(Setup { deal, request, skill })
  } else {
    show(saving.resume())
  }

  // A challenge is offered once, so a reload goes on with this game, and the next gets a new deal.
  if links.challenge is not none { router.replace("/") }
}

pub fn start(setup: Setup) { switch_to(Sitting(setup)) }

fn switch_to(take next: Sitting) {
  save_game_and_wins(next)
  show(next)
}

pub action leave() {
  skip if running

  setup = @current?.real.setup else return
  if not await may_leave() { return }
  saving.forget_game(setup)
  saved_wins.retry()
  show(none)
}

pub fn practice_from(step: Step) {
  var changed = @current else return
  changed.practice_from(step)
  switch_to(changed)
}

pub action back_to_real_game() {
  skip if running

  if find_unfinished() is not none {
    if not await ask_to_leave("practice", "You'll go back to your real game's results.") { return }
  }

  var changed = @current else return
  changed.end_practice()
  switch_to(changed)
}

pub fn pin() {
  piece = hand.held else return
  var playing = @current else return
  earned = playing.play(piece) catch _ { panic("the held cutout isn't on offer") }
  if earned is some(win) { saved_wins.add(win) }
  save_game_and_wins(playing)
  sound.mark_round(playing.shown())
  if playing.shown().draft.is_over() { first_second.shield() }
  show(playing)
}

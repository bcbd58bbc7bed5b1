// The game that's being played, and the cutout that's in your hand.
import router
import widgets/dialog
import ./cutouts { Cutout, Piece }
import ./eclipse { Step }
import ./first_second
import ./game { Setup }
import ./grid { Cell }
import ./links
import ./requests { Request }
import ./rivals { Skill }
import ./saved_wins
import ./saving
import ./sitting { Sitting }
import ./sound

pub var current: Sitting? = opening()
pub var held: Piece? = none

// Whether the mouse was what last put the held cutout in its place.
pub var was_carried = false

// The cutout that's left in the last pack can't be picked.
pub live on_offer: List<Cutout> = if @current?.shown() is some(playing)
    and not playing.draft.is_over() {
  playing.draft.packs.you
} else {
  []
}

fn opening() -> Sitting? {
  if links.challenge is none { saving.resume() } else { none }
}

// Starts over from the tab's save, as a page that's newly loaded does. An open question was about
// the game as it stood, so it goes unanswered.
pub fn reopen() {
  begin.stop()
  leave.stop()
  back_to_real_game.stop()
  if saving.catch_up() { saved_wins.retry() }
  @current = opening()
  @held = none
}

// Behind a challenge's menu, the tab's game is only in its save.
pub fn find_unfinished() -> Sitting? {
  found = try (@current else saving.resume())
  if found.shown().draft.is_over() { none } else { found }
}

// Asks, if there's an unfinished game or practice to lose.
fn may_leave() -> Bool {
  unfinished = find_unfinished() else return true
  if unfinished.is_practice() {
    await ask_to_leave("practice", "This practice and your real game will both be lost.")
  } else {
    await ask_to_leave("eclipse", "Your shadow will be lost.")
  }
}

fn ask_to_leave(what: Str, detail: Str) -> Bool {
  await dialog.confirm(
    "Leave your unfinished {what}?",
    detail: detail,
    accept: "Leave",
    decline: "Stay",
  )
}

pub action begin(request: Request, skill: Skill) {
  skip if running

  if await may_leave() {
    deal = links.challenge?.deal else (1 + Random.below(game.last_deal))
    start(Setup { deal, request, skill })
  } else {
    @current = saving.resume()
  }

  // A challenge is offered once, so a reload goes on with this game, and the next gets a new deal.
  if links.challenge is not none { router.replace("/") }
}

pub fn start(setup: Setup) { switch_to(Sitting(setup)) }

fn switch_to(take next: Sitting) {
  saving.save(next)
  saved_wins.retry()
  @current = next
  @held = none
}

pub action leave() {
  skip if running

  setup = @current?.real.setup else return
  if not await may_leave() { return }
  saving.forget_game(setup)
  saved_wins.retry()
  @current = none
  @held = none
}

pub fn practice_from(step: Step) {
  var changed = @current else return
  changed.practice_from(step)
  switch_to(changed)
}

pub action back_to_real_game() {
  skip if running

  if find_unfinished() is not none {
    if not await ask_to_leave("practice", "You'll go back to your real game's results.") { return }
  }

  var changed = @current else return
  changed.end_practice()
  switch_to(changed)
}

// A new cutout takes the place of the one that was held, so the two are easy to compare.
pub fn hold(cutout: Cutout, first_place: Cell = grid.center) {
  if @held is none { @was_carried = false }
  if @held?.cutout != cutout { @held = Piece { cutout, pin: @held?.pin else first_place } }
}

pub fn put_back() { @held = none }

pub fn aim(pin: Cell, is_by_mouse: Bool = false) {
  if edit @held is some(piece) {
    piece.pin = pin
    @was_carried = is_by_mouse
  }
}

pub fn nudge(across: Int, down: Int) {
  if @held is some(piece) {
    aim(grid.nearest_cell(piece.pin.x + across, piece.pin.y + down))
  }
}

pub fn turn() {
  if edit @held is some(piece) { piece.pose = piece.pose.turned() }
}

pub fn flip() {
  if edit @held is some(piece) { piece.pose = piece.pose.flipped() }
}

pub fn pin() {
  piece = @held.take() else return
  var playing = @current else return
  earned = playing.play(piece) catch _ { panic("the held cutout isn't on offer") }
  if earned is some(win) { saved_wins.add(win) }
  saving.save(playing)
  saved_wins.retry()
  sound.mark_round(playing.shown())
  if playing.shown().draft.is_over() { first_second.shield() }
  @current = playing
}

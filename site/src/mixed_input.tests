// Any mix of mouse, keys and fingers, against a plain model of the cutout in your hand.
import random
import test_tabs { BrowserTab, css }
import ./cutouts { Piece }
import ./game { Game }
import ./grid { Cell }
import ./samples
import ./steps { aim, click_here, finger_down_on, slide_finger_to, sun, tap_cell }
import ./words

with test_tabs

type Act =
  | point
  | tremble
  | move_away
  | click_card
  | tap_card
  | number
  | arrow
  | turn
  | flip
  | put_back
  | tap
  | slide
  | read_rules

type WayToPin = click | drag | enter | click_pin | tap_pin

// There are few, so that the mouse often comes back to where it was.
const places: List<Cell> = [Cell { x: 11, y: 15 }, Cell { x: 18, y: 15 }, Cell { x: 24, y: 15 }]

// What last put the held cutout in its place.
type Mover = pick | mouse | keys | finger

data Model { playing: Game, held: Piece? = none, mover: Mover = :pick, mouse: Cell? = none }

// This is the game that steps.open_game begins.
fn Model.new() -> Model { Model { playing: Game(samples.hare_game) } }

fn Model.pick(edit self, card: Int, if_empty: Cell) {
  cutout = @playing.draft.packs.you[card]
  if @held is none { @mover = :pick }
  if @held?.cutout != cutout { @held = Piece { cutout, pin: @held?.pin else if_empty } }
}

fn Model.put(edit self, place: Cell, mover: Mover) {
  @mover = mover
  if edit @held is some(piece) { piece.pin = place }
}

fn Model.move_mouse(edit self, place: Cell) {
  if @mouse != place { @put(place, :mouse) }
  @mouse = place
}

fn Model.shift_right(edit self, mover: Mover) {
  if @held is some(piece) {
    @put(Cell { x: min(piece.pin.x + 1, 24), y: piece.pin.y }, mover)
  }
}

fn Model.allows_pin_button(self) -> Bool {
  @held is not none and (@mouse is not none or @mover != :mouse)
}

fn Model.pin(edit self) {
  if @held.take() is some(piece) { @playing.play(piece) }
}

fn card_at(card: Int) -> Text { css(".paper:nth-child({card + 1})") }

fn act(tab: BrowserTab, edit model: Model, next: Act, card: Int, place: Cell) {
  Log.line("{next.name} (card {card}, column {place.x})")
  match next {
    :point => {
      aim(tab, place.x, place.y)
      model.move_mouse(place)
    }
    :tremble => if model.mouse is some(cell) { steps.tremble(tab, cell.x, cell.y) }
    :move_away => {
      tab.hover("Mute")
      model.mouse = none
    }
    :click_card => {
      tab.click(card_at(card))
      model.mouse = none
      model.pick(card, grid.center)
    }
    :tap_card => {
      tab.tap(card_at(card))
      model.pick(card, grid.center)
    }
    :number => {
      tab.press("{card + 1}")
      model.pick(card, model.mouse else grid.center)
    }
    :arrow => {
      tab.press("right")
      model.shift_right(:keys)
    }
    :turn => {
      tab.press("r")
      if edit model.held is some(piece) { piece.pose = piece.pose.turned() }
    }
    :flip => {
      tab.press("f")
      if edit model.held is some(piece) { piece.pose = piece.pose.flipped() }
    }
    :put_back => {
      tab.press("escape")
      model.held = none
    }
    :tap => {
      tap_cell(tab, place.x, place.y)
      model.put(place, :finger)
    }
    :slide => {
      finger_down_on(tab, 5, 20)
      slide_finger_to(tab, 6, 20)
      tab.finger_up()
      model.shift_right(:finger)
    }
    :read_rules => {
      tab.press_in("How to play", "enter")
      tab.press("escape")
    }
  }
}

fn try_to_pin(tab: BrowserTab, edit model: Model, way: WayToPin, card: Int, place: Cell) {
  Log.line("{way.name} (card {card}, column {place.x})")
  match way {
    :click => if model.mouse is not none {
      click_here(tab)
      model.pin()
    }
    :drag => {
      tab.hover(card_at(card))
      tab.pointer_down()
      aim(tab, place.x, place.y)
      tab.pointer_up()
      model.mouse = none
      model.pick(card, grid.center)
      model.move_mouse(place)
      model.pin()
    }
    :enter => {
      tab.press_in(sun(), "enter")
      model.pin()
    }
    :click_pin => {
      tab.hover("Pin")
      click_here(tab)
      model.mouse = none
      if model.allows_pin_button() { model.pin() }
    }
    :tap_pin => if model.allows_pin_button() {
      tab.tap("Pin")
      model.pin()
    }
  }
}

fn expect_model(tab: BrowserTab, model: Model) {
  var gains = List<Text>()
  if model.held is some(piece) {
    for outlook in [model.playing.present_outlook(:you), model.playing.outlook(:you)] {
      gains.push(words.average_gain(outlook.gain(piece), outlook.endings.size))
    }
  }

  expect tab.texts(css(".gain b")) == gains
  expect tab.is_enabled("Pin") == model.allows_pin_button()
  expect steps.pinned(tab) == model.playing.draft.pieces.you
}

fn any_of<T: Copy>(edit dice: random.Rng, choices: [T]) -> T { choices[dice.below(choices.size)] }

test "with any mix of mouse, keys and fingers, a cutout can be aimed, and is pinned as shown" {
  set_time_limit(5m)
  var dice = random.new(each(0..12))
  tab = steps.open_game()
  tab.set_reduced_motion(true)
  var model = Model()
  for _ in 0..7 {
    for _ in 0..7 {
      next = any_of(edit dice, Act.all)
      act(tab, edit model, next, dice.below(2), any_of(edit dice, places))
      expect_model(tab, model)
    }

    way = any_of(edit dice, WayToPin.all)
    try_to_pin(tab, edit model, way, dice.below(2), any_of(edit dice, places))
    expect_model(tab, model)
  }
}

fn expect_acts(tab: BrowserTab, edit model: Model, acts: [Act], card: Int) {
  for next in acts {
    act(tab, edit model, next, card, Cell { x: 24, y: 15 })
    expect_model(tab, model)
  }
}

test "whatever follows the mouse's visit to the edge, Pin refuses just what the mouse left there" {
  set_time_limit(5m)
  starts: List<List<Act>> = [[:number, :point], [:number, :point, :move_away], [:point, :number]]
  start = starts[each(0..3)]
  tab = steps.open_game()
  var model = Model()
  for next in Act.all {
    expect_acts(tab, edit model, start, 0)
    expect_acts(tab, edit model, [next, :move_away, :put_back], 1)
  }
}

test "a cutout that the mouse left at the edge can still be pinned by Enter, or by a drag" {
  tab = steps.open_game()
  var model = Model()
  expect_acts(tab, edit model, [:click_card, :point, :move_away], 0)
  try_to_pin(tab, edit model, each(WayToPin.enter, :drag), 0, places[0])
  expect_model(tab, model)
  expect steps.round(tab) == "Round 2 of 8"
}

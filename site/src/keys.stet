// The keyboard, from which the whole game can be played.
import widgets/shortcuts { Command }
import ./aiming
import ./cutouts { Cutout }
import ./grid
import ./hand
import ./session

pub type Action = hold(Cutout) | nudge(across: Int, down: Int) | turn | flip | put_back

pub const handling: List<Command<Action>> = [
  Command { id: :nudge(-1, 0), label: "Move left", keys: "left" },
  Command { id: :nudge(1, 0), label: "Move right", keys: "right" },
  Command { id: :nudge(0, -1), label: "Move up", keys: "up" },
  Command { id: :nudge(0, 1), label: "Move down", keys: "down" },
  Command { id: :turn, label: "Turn", keys: "r" },
  Command { id: :flip, label: "Flip", keys: "f" },
  Command { id: :put_back, label: "Put back", keys: "escape" },
]

var listener = shortcuts.Listener()

fn commands() -> List<Command<Action>> {
  var found: List<Command<Action>> = if hand.held is none { [] } else { handling }
  for place, cutout in session.on_offer {
    found.push(Command { id: :hold(cutout), label: cutout.title, keys: "{place + 1}" })
  }

  found
}

pub fn press(event: KeyEvent) {
  wanted = @listener.press(event, commands()) else return
  match wanted {
    :hold(cutout) => hand.hold(cutout, first_place: aiming.cell_under_mouse() else grid.center)
    :nudge(across, down) => hand.nudge(across, down)
    :turn => hand.turn()
    :flip => hand.flip()
    :put_back => hand.empty()
  }

  aiming.focus()
}

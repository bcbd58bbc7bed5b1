// The game that's being played.
import ./game { Game, Setup }

pub var current: Game? = none

pub fn start(setup: Setup) { @current = Game(setup) }

// How a rival picks. They see their own pack and outlook, and never the moon's true course.
import json { Json }
import ./cutouts { Cutout, Piece, Pose }
import ./grid { Cell, Region }
import ./outlook { Outlook, gain_is_in_points, total_points }
import ./scoring

pub table Skill | title: Str    | habit: Str {
  novices       | "Novices"     | "They aim roughly, and never turn a cutout."
  apprentices   | "Apprentices" | "They aim exactly, but never turn a cutout."
  masters       | "Masters"     | "They try every place, turn and flip."
}

pub Skill is Json

// The pieces that each skill has to weigh. This shares no helper with the search that it judges.
spec fn Skill.tries(self, piece: Piece) -> Bool {
  is_upright = piece.pose.turns == 0 and not piece.pose.is_flipped
  match self {
    :novices => is_upright and piece.pin.x % 4 == 0 and piece.pin.y % 4 == 0
    :apprentices => is_upright
    :masters => true
  }
}

// A novice's pin only lands on every fourth row and column.
fn Skill.aims_at(self, pin: Cell) -> Bool {
  self != :novices or (pin.x % 4 == 0 and pin.y % 4 == 0)
}

const poses: List<Pose> = List.filled_by(8, i => Pose { turns: i % 4, is_flipped: i >= 4 })

// The pick is allowed, and no other piece that is has a larger gain in this outlook.
pub spec fn is_best(pick: Piece, pack: [Cutout], outlook: Outlook, skill: Skill) -> Bool {
  pack.has(pick.cutout) and skill.tries(pick) and every other: Piece {
    if pack.has(other.cutout) and skill.tries(other) { outlook.gain(other) <= outlook.gain(pick) }
  }
}

// No other piece that they could add to theirs would leave them more points over these endings.
pub spec fn ends_best(
  pick: Piece,
  pack: [Cutout],
  pieces: [Piece],
  request: Region,
  endings: [Region],
  skill: Skill,
) -> Bool {
  opaque

  every other: Piece {
    if pack.has(other.cutout) and skill.tries(other) {
      total_points(pieces + [other], request, endings)
        <= total_points(pieces + [pick], request, endings)
    }
  }
}

pub proof fn best_gain_ends_best(
  pick: Piece,
  pack: [Cutout],
  pieces: [Piece],
  outlook: Outlook,
  skill: Skill,
) {
  require every cell: Cell { outlook.shadow.has(cell) == scoring.covers(pieces, cell) }
  require is_best(pick, pack, outlook, skill)
  claim ends_best(pick, pack, pieces, outlook.request, outlook.endings, skill)

  gain_is_in_points(outlook, pieces, pick)
}

pub fn choose(pack: [Cutout], outlook: Outlook, skill: Skill) -> Piece {
  require not pack.is_empty()
  claim is_best(result, pack, outlook, skill)

  options = pack.map(cutout => best_pose(cutout, outlook, skill))
  best_of(options, outlook)
}

fn best_pose(cutout: Cutout, outlook: Outlook, skill: Skill) -> Piece {
  claim result.cutout == cutout and skill.tries(result)
  claim every other: Piece {
    if other.cutout == cutout and skill.tries(other) { outlook.gain(other) <= outlook.gain(result) }
  }

  match skill {
    :novices | :apprentices => best_pin(cutout, Pose {}, outlook, skill)
    :masters => best_of(poses.map(pose => best_pin(cutout, pose, outlook, skill)), outlook)
  }
}

fn best_pin(cutout: Cutout, pose: Pose, outlook: Outlook, skill: Skill) -> Piece {
  claim result.cutout == cutout and result.pose == pose and skill.aims_at(result.pin)
  claim every other: Piece {
    if other.cutout == cutout and other.pose == pose and skill.aims_at(other.pin) {
      outlook.gain(other) <= outlook.gain(result)
    }
  }

  options = grid.cells.map(pin => Piece { cutout, pose, pin })
  prove every pin: Cell { options[pin.index()] == Piece { cutout, pose, pin } }
  best_of(options.filter(piece => skill.aims_at(piece.pin)), outlook)
}

fn best_of(options: [Piece], outlook: Outlook) -> Piece {
  require not options.is_empty()
  claim options.has(result)
  claim every other in options { outlook.gain(other) <= outlook.gain(result) }

  options.max_by(piece => outlook.gain(piece)) else never
}

// How a rival picks. They see their own pack and outlook, and never the moon's true course.
import ./cutouts { Cutout, Piece, Pose }
import ./grid { Cell }
import ./outlook { Outlook }

pub table Skill | title: Str    | habit: Str {
  apprentices   | "Apprentices" | "They pin a cutout just as it comes."
  masters       | "Masters"     | "They try every turn and flip."
}

fn Skill.tries(self, pose: Pose) -> Bool { self == :masters or pose == Pose {} }

const poses: List<Pose> = List.filled_by(8, i => Pose { turns: i % 4, is_flipped: i >= 4 })

pub spec fn is_best(pick: Piece, pack: [Cutout], outlook: Outlook, skill: Skill) -> Bool {
  pack.has(pick.cutout) and skill.tries(pick.pose) and every other: Piece {
    if pack.has(other.cutout) and skill.tries(other.pose) {
      outlook.gain(other) <= outlook.gain(pick)
    }
  }
}

pub fn choose(pack: [Cutout], outlook: Outlook, skill: Skill) -> Piece {
  require not pack.is_empty()
  claim is_best(result, pack, outlook, skill)

  options = pack.map(cutout => best_pose(cutout, outlook, skill))
  best_of(options, outlook)
}

fn best_pose(cutout: Cutout, outlook: Outlook, skill: Skill) -> Piece {
  claim result.cutout == cutout and skill.tries(result.pose)
  claim every other: Piece {
    if other.cutout == cutout and skill.tries(other.pose) {
      outlook.gain(other) <= outlook.gain(result)
    }
  }

  match skill {
    :apprentices => best_pin(cutout, Pose {}, outlook)
    :masters => best_of(poses.map(pose => best_pin(cutout, pose, outlook)), outlook)
  }
}

fn best_pin(cutout: Cutout, pose: Pose, outlook: Outlook) -> Piece {
  claim result.cutout == cutout and result.pose == pose
  claim every other: Piece {
    if other.cutout == cutout and other.pose == pose { outlook.gain(other) <= outlook.gain(result) }
  }

  options = grid.cells.map(pin => Piece { cutout, pose, pin })
  prove every pin: Cell { options[pin.index()] == Piece { cutout, pose, pin } }
  best_of(options, outlook)
}

fn best_of(options: [Piece], outlook: Outlook) -> Piece {
  require not options.is_empty()
  claim options.has(result)
  claim every other in options { outlook.gain(other) <= outlook.gain(result) }

  options.max_by(piece => outlook.gain(piece)) else never
}

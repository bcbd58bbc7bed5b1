import ./scoring

const everywhere = Set.of(grid.cells)

const boot = Piece {
  cutout: :boot,
  pose: Pose { turns: 1, is_flipped: true },
  pin: Cell { x: 5, y: 12 },
}

const bowl = Piece { cutout: :bowl, pin: Cell { x: 18, y: 12 } }

// The request is a boot of 20 cells on the left, and a bowl of 26 on the right.
const request = scoring.shadow_of([boot, bowl])
const left_half = everywhere.filter(cell => cell.x < 12)

test "a rival takes the cutout that adds the most" {
  expect choose([:boot, :bowl], Outlook(Set(), request, [everywhere]), :masters) == bowl
}

test "a rival doesn't spend paper where the moon will be, or may well be" {
  expect choose([:bowl, :boot], Outlook(Set(), request, [left_half]), :masters) == boot
  expect choose([:bowl, :boot], Outlook(Set(), request, [everywhere, left_half]), :masters) == boot
}

test "a rival doesn't cover their own shadow again" {
  outlook = Outlook(scoring.shadow_of([bowl]), request, [everywhere])
  expect choose([:bowl, :boot], outlook, :masters) == boot
}

test "an apprentice misses a fit that needs a turn" {
  outlook = Outlook(Set(), request, [left_half])
  pick = choose([:boot], outlook, :apprentices)
  expect pick.pose == Pose {} and 0 < outlook.gain(pick) < 20
}

test "a novice misses a fit that's between their pins" {
  outlook = Outlook(Set(), request, [everywhere])
  expect choose([:bowl], outlook, :apprentices) == bowl
  expect 0 < outlook.gain(choose([:bowl], outlook, :novices)) < 26
}

test "a rival with nothing to gain hides their cutout in the dark" {
  outlook = Outlook(request, request, [left_half])
  expect outlook.gain(choose([:heart], outlook, :apprentices)) == 0
}

import ./cutouts { Pose }

// Scores a cell at a time, with no sets of shadow and no tallies.
fn plain_score(pieces: [Piece], request: Request, light: Region) -> Int {
  var score = 0
  for cell in grid.cells {
    if light.has(cell) and pieces.any(piece => piece.cells().has(cell)) {
      score += if request.silhouette().has(cell) { 1 } else { -1 }
    }
  }

  score
}

test "a deal always gives the same game, with nine different cutouts to a pack" (setup: Setup) {
  game = Game(setup)
  expect game == Game(setup)
  for who in Puppeteer.all { expect Set.of(game.draft.packs.of(who)).size == 9 }
}

test "deals vary their packs and their moons" {
  games = List.filled_by(300, i => Game(Setup { deal: i + 1, request: :hare, skill: :masters }))
  expect Set.of(games.map(game => game.course)).size == 32
  expect Set.of(games.map(game => game.draft.packs.you)).size == 300
}

test "scores and expected gains match a plain count in every round" {
  set_time_limit(2m)
  request = each(Request.hare, Request.ship, Request.teapot)
  var game = Game(Setup { deal: each(1, 2, 3), request, skill: :apprentices })
  for step in 0..rounds {
    before = copy game
    game.play(Piece { cutout: game.draft.packs.you[1], pin: grid.cells[77 * step] })
    for who in Puppeteer.all {
      pieces = game.draft.pieces.of(who)
      expect game.score(who) == plain_score(pieces, request, game.course.light(step + 1))
      endings = game.course.endings(step + 1)
      expect game.expected_score(who, step + 1) * endings.size
        == 4 * endings.sum(light => plain_score(pieces, request, light))
      expect before.outlook(who).gain(pieces[step]) == before.course.endings(step).sum(light => {
        plain_score(pieces, request, light) - plain_score(pieces[..step], request, light)
      })
    }
  }
}

test "rivals plan for the end of the eclipse, and not for the light that they have now" {
  game = Game(Setup { deal: 5, request: :ship, skill: :apprentices })
  expect game.outlook(:moth).endings.size == 4
  expect game.outlook(:moth).endings.has(game.course.light(rounds))
  expect game.course.endings(6) == [game.course.light(rounds)]
}

test "rivals can't tell two moons apart until they part ways" {
  var game = Game(Setup { deal: 5, request: :ship, skill: :apprentices })
  game.course = Course { from: :east, early: :left, late: :left }
  var twin = Game { ..game, course: Course { from: :east, early: :right, late: :right } }
  for round in 1..=rounds {
    game.play(game.pick_for(:you))
    twin.play(twin.pick_for(:you))
    if round <= 3 { expect game.draft == twin.draft }
  }

  expect game.draft != twin.draft
}

test "what the moon swallowed and what it left add up to the whole shadow" {
  game = rehearsal(Setup { deal: 9, request: :teapot, skill: :apprentices })
  whole = scoring.tally(game.shadow(:you, rounds), Request.teapot.silhouette(), grid.sun)
  expect game.swallowed(:you).matched + game.tally(:you, rounds).matched == whole.matched
  expect game.swallowed(:you).spilled + game.tally(:you, rounds).spilled == whole.spilled
}

test "puppeteers who tie all lead" {
  game = Game(Setup { deal: 1, request: :hare, skill: :masters })
  expect game.leaders() == Puppeteer.all
}

test "a cutout from another pack is refused, and so is a ninth round" {
  setup = Setup { deal: 3, request: :hare, skill: :novices }
  var game = Game(setup)
  expect game.draft.packs.moth.has(:reed)
  expect game.play(Piece { cutout: :reed }) fails Refusal.not_in_pack
  expect game == Game(setup)

  game = rehearsal(setup)
  expect game.play(Piece { cutout: game.draft.packs.you[0] }) fails Refusal.over
  expect game == rehearsal(setup)
}

data Move { card: u8, pose: Pose, pin: Cell }
type Moves = List<Move> where it.size <= rounds

test "any game is restored from its setup and your pieces" (
  deal: Deal,
  request: Request,
  moves: Moves,
) {
  setup = Setup { deal, request, skill: :novices }
  var game = Game(setup)
  for move in moves {
    pack = game.draft.packs.you
    game.play(Piece { cutout: pack[move.card % pack.size], pose: move.pose, pin: move.pin })
  }

  expect replay(setup, game.draft.pieces.you) == game
}

test "a game is rewound to just where it stood, packs and all" {
  game = rehearsal(Setup { deal: 7, request: :ship, skill: :apprentices })
  for step in 0..=rounds {
    expect replay(game.setup, game.draft.pieces.you[..step]) == game.rewound(step)
  }
}

test "a finished game is restored against any rivals, but not with a piece too many" {
  set_time_limit(2m)
  setup = Setup {
    deal: 7,
    request: :ship,
    skill: each(Skill.novices, Skill.apprentices, Skill.masters),
  }

  game = rehearsal(setup)
  pieces = game.draft.pieces.you
  expect replay(setup, pieces) == game
  expect replay(setup, pieces + [Piece { cutout: game.draft.packs.you[0] }]) is none
}

// One whole game, which joins the draft, the eclipse and the rivals.
import json { Json }
import random
import ./cutouts { Cutout, Piece }
import ./draft { Draft, Puppeteer, Refusal, Trio }
import ./eclipse { Course, Step, rounds }
import ./grid { Cell, Region }
import ./outlook { Outlook, Quarters, expected_quarters, total_points }
import ./requests { Request }
import ./rivals { Skill }
import ./scoring { Tally }

pub const last_deal = 999_999

// A deal's number decides its packs and its moon.
pub type Deal = Int where 1 <= it <= last_deal

pub data Setup { deal: Deal, request: Request, skill: Skill }
pub Setup is Json

pub type Game {
  pub readonly setup: Setup,
  pub readonly course: Course,
  pub readonly draft: Draft,
  // The draft as it stood before each round that has been played.
  history: List<Draft> = [],
}
  claim @history.size == @draft.step
  claim every step, past in @history {
    past.step == step
      and every who: Puppeteer { past.pieces.of(who) == @draft.pieces.of(who)[..step] }
  }

pub fn Game.new(setup: Setup) -> Game {
  claim result.setup == setup and result.draft.step == 0

  // No pack is dealt the same cutout twice.
  claim every who: Puppeteer { are_different(result.draft.packs.of(who)) }

  var dice = random.new(setup.deal)
  packs = Trio {
    you: deal_pack(edit dice),
    vesper: deal_pack(edit dice),
    moth: deal_pack(edit dice),
  }

  Game { setup, course: eclipse.courses[dice.below(eclipse.courses.size)], draft: Draft(packs) }
}

// A friend gets your packs and your moon, even if they choose another request or other rivals.
pub proof fn deal_decides_packs_and_moon(yours: Setup, theirs: Setup) {
  require yours.deal == theirs.deal
  claim Game(yours).draft.packs == Game(theirs).draft.packs
  claim Game(yours).course == Game(theirs).course
}

spec fn are_different(pack: [Cutout]) -> Bool {
  every later in 0..pack.size {
    every earlier in 0..later { pack[earlier] != pack[later] }
  }
}

fn deal_pack(edit dice: random.Rng) -> List<Cutout> {
  claim are_different(result)

  dice.sample(Cutout.all, draft.pack_size)
}

// Plays a round, in which you pin this piece.
pub fn Game.play(edit self, piece: Piece) {
  claim succeeds == (old @draft.step < rounds and (old @draft).packs.you.has(piece.cutout))
  claim if fails { identical(self, old self) }
  claim @setup == old @setup and @course == old @course
  claim if succeeds { @draft.step == old @draft.step + 1 }
  claim if succeeds { @draft.pieces.you == (old @draft).pieces.you + [piece] }

  // Everyone's earlier pieces stay where they were.
  claim every who: Puppeteer {
    @draft.pieces.of(who)[..old @draft.step] == (old @draft).pieces.of(who)
  }

  // Rewinding gives back the very game in which each pick was made.
  claim identical(@rewound(old @draft.step), old self)
  claim every step in 0..old @draft.step { identical(@rewound(step), (old self).rewound(step)) }

  // The next puppeteer gets all of a pack but the cutout that its holder has just pinned.
  claim if succeeds {
    every who: Puppeteer {
      is_permutation(
        @draft.packs.of(draft.passes_to(who)) + [@draft.pieces.of(who)[old @draft.step].cutout],
        (old @draft).packs.of(who),
      )
    }
  }

  // A rival's pick is one that their pack and skill allow, and no other such piece has a larger
  // gain in their outlook.
  claim if succeeds {
    every who: Puppeteer {
      who == :you
        or rivals.is_best(
          @draft.pieces.of(who)[old @draft.step],
          (old @draft).packs.of(who),
          (old self).outlook(who),
          @setup.skill,
        )
    }
  }

  // That leaves open whether an outlook's gains are right. This ranks the pieces by the final
  // scores themselves, but doesn't say that the pick was allowed, so it takes both claims.
  claim if succeeds {
    every who: Puppeteer {
      who == :you or (old self).ends_best(who, @draft.pieces.of(who)[old @draft.step])
    }
  }

  if @draft.is_over() { fail Refusal.over }
  picks = Trio { you: piece, vesper: @pick_for(:vesper), moth: @pick_for(:moth) }
  before = copy @draft
  @draft.play(picks)
  @history.push(before)
}

// This game as it stood at a step that has been played.
pub fn Game.rewound(self, step: Step) -> Game {
  require step <= @draft.step
  claim result.setup == @setup and result.course == @course and result.draft.step == step
  claim every who: Puppeteer { result.draft.pieces.of(who) == @draft.pieces.of(who)[..step] }

  if step == @draft.step { return self }
  Game { ..self, draft: @history[step], history: @history[..step] }
}

// The rivals' rule in terms of the game alone, with no outlook in between.
spec fn Game.ends_best(self, who: Puppeteer, pick: Piece) -> Bool {
  opaque

  rivals.ends_best(
    pick,
    @draft.packs.of(who),
    @draft.pieces.of(who),
    @setup.request.silhouette(),
    @course.endings(@draft.step),
    @setup.skill,
  )
}

pub fn Game.pick_for(self, who: Puppeteer) -> Piece {
  claim @ends_best(who, result)

  pack = @draft.packs.of(who)
  outlook = @outlook(who)
  pick = rivals.choose(pack, outlook, @setup.skill)
  proof rivals.best_gain_ends_best(pick, pack, @draft.pieces.of(who), outlook, @setup.skill)
  pick
}

// An outlook has that puppeteer's own shadow, this game's request and the light at the end.
pub fn Game.outlook(self, who: Puppeteer) -> Outlook {
  claim every cell: Cell {
    result.shadow.has(cell) == scoring.covers(@draft.pieces.of(who), cell)
  }

  claim identical(result.request, @setup.request.silhouette())
  claim identical(result.endings, @course.endings(@draft.step))

  Outlook(@shadow(who, @draft.step), @setup.request.silhouette(), @course.endings(@draft.step))
}

// The outlook if the moon were to stop where it is.
pub fn Game.present_outlook(self, who: Puppeteer) -> Outlook {
  claim every cell: Cell {
    result.shadow.has(cell) == scoring.covers(@draft.pieces.of(who), cell)
  }

  claim identical(result.request, @setup.request.silhouette())
  claim result.endings.size == 1 and identical(result.endings[0], @course.light(@draft.step))

  Outlook(@shadow(who, @draft.step), @setup.request.silhouette(), [@course.light(@draft.step)])
}

fn Game.shadow(self, who: Puppeteer, step: Step) -> Region {
  scoring.shadow_of(@draft.pieces.of(who)[..step])
}

// How a puppeteer stood at a step that has been played.
pub fn Game.tally(self, who: Puppeteer, step: Step) -> Tally {
  require step <= @draft.step
  spec pieces = @draft.pieces.of(who)[..step]
  spec request = @setup.request.silhouette()
  spec light = @course.light(step)
  claim result.matched == scoring.matches(pieces, request, light)
  claim result.spilled == scoring.spills(pieces, request, light)
  claim result.perfect_score() == light.count(cell => request.has(cell))

  proof scoring.tally_counts_pieces(pieces, @shadow(who, step), request, light)
  scoring.tally(@shadow(who, step), @setup.request.silhouette(), @course.light(step))
}

// The final score of the pieces pinned by a step, averaged over the endings then possible.
pub fn Game.expected_score(self, who: Puppeteer, step: Step) -> Quarters {
  require step <= @draft.step
  claim result * @course.endings(step).size
    == 4 * total_points(
      @draft.pieces.of(who)[..step],
      @setup.request.silhouette(),
      @course.endings(step),
    )

  expected_quarters(
    @draft.pieces.of(who)[..step],
    @setup.request.silhouette(),
    @course.endings(step),
  )
}

// The part of a shadow that the moon has hidden.
pub fn Game.swallowed(self, who: Puppeteer) -> Tally {
  spec pieces = @draft.pieces.of(who)
  spec request = @setup.request.silhouette()
  claim result.matched == scoring.matches(pieces, request, @darkness())
  claim result.spilled == scoring.spills(pieces, request, @darkness())

  proof scoring.tally_counts_pieces(pieces, @shadow(who, @draft.step), request, @darkness())
  scoring.tally(@shadow(who, @draft.step), @setup.request.silhouette(), @darkness())
}

fn Game.darkness(self) -> Region {
  claim every cell: Cell {
    result.has(cell) == (grid.sun.has(cell) and not @course.light(@draft.step).has(cell))
  }

  grid.sun.difference(@course.light(@draft.step))
}

pub fn Game.score(self, who: Puppeteer) -> Int {
  claim result == scoring.points(
    @draft.pieces.of(who),
    @setup.request.silhouette(),
    @course.light(@draft.step),
  )

  @tally(who, @draft.step).score()
}

// Puppeteers who tie share the lead.
pub fn Game.leaders(self) -> List<Puppeteer> {
  claim every who: Puppeteer {
    result.has(who) == every other: Puppeteer { @score(other) <= @score(who) }
  }

  claim not result.is_empty()

  Puppeteer.all.filter(who => Puppeteer.all.all(other => @score(other) <= @score(who)))
}

// The game in which you've pinned these pieces, or none if the rules refuse one of them.
pub fn replay(setup: Setup, pieces: [Piece]) -> Game? {
  claim if result is some(game) { game.setup == setup and game.draft.pieces.you == pieces }
  claim if result is some(game) { game.course == Game(setup).course }

  var game = Game(setup)
  for piece in pieces {
    game.play(piece) catch _ { return none }
  }

  game
}

// A finished game in which your seat is played as the rivals' are.
pub fn rehearsal(setup: Setup) -> Game {
  var game = Game(setup)
  for _ in 0..rounds {
    game.play(game.pick_for(:you)) catch _ { panic("a rival's pick was refused") }
  }

  game
}

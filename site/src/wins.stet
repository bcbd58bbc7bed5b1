// The games that you've won, and the stars that they earn.
import json { Json }
import ./draft { Puppeteer }
import ./eclipse { rounds }
import ./game { Game }
import ./requests { Request }
import ./rivals { Skill }

pub data Win { request: Request, skill: Skill }
Win is Json

pub data Record { wins: List<Win> = [] }
pub Record is Json

pub fn earned_by(playing: Game) -> Win? {
  // A shared win counts, and a lead before the end doesn't.
  spec is_unbeaten = every who: Puppeteer { playing.score(who) <= playing.score(:you) }
  claim (result is not none) == (playing.draft.step == rounds and is_unbeaten)
  claim if result is some(win) {
    win.request == playing.setup.request and win.skill == playing.setup.skill
  }

  if not (playing.draft.is_over() and playing.leaders().has(:you)) { return none }
  Win { request: playing.setup.request, skill: playing.setup.skill }
}

pub fn Record.add(edit self, win: Win) {
  claim every other: Win { @wins.has(other) == (other == win or (old @wins).has(other)) }

  // Winning never costs a star, and never gives one to another request.
  claim @stars(win.request) == max((old self).stars(win.request), stars_for(win.skill))
  claim every request: Request {
    request == win.request or @stars(request) == (old self).stars(request)
  }

  if not @wins.has(win) { @wins.push(win) }
}

pub fn Record.merge(edit self, other: Record) {
  claim every win: Win {
    @wins.has(win) == (other.wins.has(win) or (old @wins).has(win))
  }

  for win in other.wins { @add(win) }
}

// A request has a star for each level of skill, up to the highest that you've won against.
pub fn Record.stars(self, request: Request) -> Int {
  claim every win in @wins {
    if win.request == request { stars_for(win.skill) <= result }
  }

  claim result == 0
    or any win in @wins { win.request == request and stars_for(win.skill) == result }

  @wins.filter(win => win.request == request).map(win => Int(win.skill) + 1).max() else 0
}

spec fn stars_for(skill: Skill) -> Int {
  match skill {
    :novices => 1
    :apprentices => 2
    :masters => 3
  }
}

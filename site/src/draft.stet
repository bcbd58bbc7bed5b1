// The packs that go round the table, and the pieces that each puppeteer has kept.
import ./cutouts { Cutout, Piece }
import ./eclipse { Step, rounds }

// There's one more cutout than there are rounds, so even the last pick is a choice.
pub const pack_size = rounds + 1

pub table Puppeteer | title: Str {
  you               | "You"
  vesper            | "Vesper"
  moth              | "Moth"
}

pub table passes_to(puppeteer: Puppeteer) -> Puppeteer {
  :you    => :vesper
  :vesper => :moth
  :moth   => :you
}

// One of something for each puppeteer.
pub data Trio<T> { you: T, vesper: T, moth: T }

pub fn Trio.of(self, puppeteer: Puppeteer) -> read T {
  match puppeteer {
    :you => @you
    :vesper => @vesper
    :moth => @moth
  }
}

pub type Refusal = over | not_in_pack

pub type Draft {
  pub readonly step: Step,
  pub readonly packs: Trio<List<Cutout>>,
  pub readonly pieces: Trio<List<Piece>>,
}
  // Every pack has lost one cutout in each round, and every puppeteer has gained one.
  claim every who: Puppeteer {
    @packs.of(who).size == pack_size - @step and @pieces.of(who).size == @step
  }

pub fn Draft.new(take packs: Trio<List<Cutout>>) -> Draft {
  require packs.you.size == pack_size
    and packs.vesper.size == pack_size
    and packs.moth.size == pack_size

  Draft { step: 0, packs, pieces: Trio { you: [], vesper: [], moth: [] } }
}

pub fn Draft.is_over(self) -> Bool { @step == rounds }

// Everyone picks at once, and passes the rest of their pack on.
pub fn Draft.play(edit self, picks: Trio<Piece>) {
  spec are_offered = every who: Puppeteer { (old @packs).of(who).has(picks.of(who).cutout) }
  claim succeeds == (are_offered and old @step < rounds)
  claim if fails { identical(self, old self) }
  claim if succeeds { @step == old @step + 1 }

  // The pick is pinned after the earlier ones, which stay where they were.
  claim if succeeds {
    every who: Puppeteer { @pieces.of(who) == (old @pieces).of(who) + [picks.of(who)] }
  }

  // The next puppeteer gets all of the pack but the pick, so no cutout is lost or copied.
  claim if succeeds {
    every who: Puppeteer {
      is_permutation(@packs.of(passes_to(who)) + [picks.of(who).cutout], (old @packs).of(who))
    }
  }

  if @is_over() { fail Refusal.over }
  @packs = Trio {
    you: rest_of(@packs.moth, picks.moth.cutout),
    vesper: rest_of(@packs.you, picks.you.cutout),
    moth: rest_of(@packs.vesper, picks.vesper.cutout),
  }

  @pieces.you.push(picks.you)
  @pieces.vesper.push(picks.vesper)
  @pieces.moth.push(picks.moth)
  @step += 1
}

fn rest_of(pack: [Cutout], pick: Cutout) -> List<Cutout> {
  claim succeeds == pack.has(pick)
  claim if succeeds { is_permutation(result + [pick], pack) }

  place = pack.find(pick) else fail Refusal.not_in_pack
  pack[..place] + pack[place + 1..]
}

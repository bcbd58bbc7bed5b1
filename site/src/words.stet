// How the page words its numbers and its news.
import ./draft { Draft, Puppeteer }
import ./eclipse { Step, early_veer_step, late_veer_step, rounds }
import ./outlook { Quarters }
import ./requests { Request }

pub fn number(n: Int) -> Text {
  if n < 0 { "−{-n}" } else { "{n}" }
}

pub fn from_quarters(quarters: Quarters) -> Text {
  sign = if quarters < 0 { "−" } else { "" }
  "{sign}{quarters.abs() / 4}{["", ".25", ".5", ".75"][quarters.abs() % 4]}"
}

pub fn gain_from_quarters(quarters: Quarters) -> Text {
  if quarters > 0 { "+{from_quarters(quarters)}" } else { from_quarters(quarters) }
}

pub fn whole_gain(n: Int) -> Text { gain_from_quarters(4 * n) }

pub fn average_gain(total: Int, endings: Int) -> Text {
  gain_from_quarters(outlook.average(total, endings))
}

// Says where the pack came from, and whether you'll see it again.
pub fn pack_news(so_far: Draft) -> Text {
  source = match so_far.pieces.moth.last() {
    some(piece) => "Moth kept the {piece.cutout.name} and passed you these."
    none => "Keep one, and pass the rest to Vesper."
  }

  return_round = so_far.step + 1 + Puppeteer.all.size
  if return_round > rounds { return "{source} You won't see this pack again." }
  "{source} What's left comes back in round {return_round}."
}

pub fn forecast(step: Step) -> Text {
  if step >= late_veer_step {
    return "The moon's course is settled. It will take every dotted cell, and no others."
  }

  veers = if step < early_veer_step {
    "after rounds {early_veer_step} and {late_veer_step}"
  } else {
    "once more, after round {late_veer_step}"
  }

  "The bigger a cell's dot, the likelier the moon is to take it. The moon veers {veers}."
}

pub fn verdict(leaders: [Puppeteer], request: Request) -> Text {
  match leaders {
    [winner] =>
      "{winner.title} cast the finest {request.name}{if winner == :you { "!" } else { "." }}"
    [first, second] => "{first.title} and {second.title} share the applause."
    else => "All three of you share the applause."
  }
}

pub fn moment(step: Step) -> Text {
  if step == 0 {
    "Before the first pick"
  } else if step == rounds {
    "The final shadows"
  } else {
    "After round {step}"
  }
}

// The part of the results that has a note for each round, and the moon's luck.
import fields
import icons { Icon }
import extra/data_table
import ./eclipse { Step, early_veer_step, late_veer_step }
import ./game { Game }
import ./notes { Note, Pick, Review }
import ./outlook { Quarters }
import ./words

// A note as the table words it, or else the total, which has no step.
data Line {
  step: Step? = none,
  round: Text,
  mine: Text = "",
  best: Text = "",
  missed: Text,
  scored: Text,
  is_marked: Bool = false,
}

Line is fields.Fields

fn line_for(note: Note, marked: Step?) -> Line {
  Line {
    step: note.step,
    round: "{note.step + 1}",
    mine: describe(note.mine),
    best: if note.best == note.mine { "mine" } else { describe(note.best) },
    missed: words.from_quarters(note.missed()),
    scored: words.whole_gain(note.scored),
    is_marked: note.step == marked,
  }
}

fn total_line(review: Review) -> Line {
  Line {
    round: "Total",
    missed: words.from_quarters(review.total_missed()),
    scored: words.whole_gain(review.total_scored()),
  }
}

fn describe(pick: Pick) -> Text {
  "{pick.piece.cutout.title} {words.gain_from_quarters(pick.gain)}"
}

const columns = [
  data_table.column("round", "Round", sortable: false),
  data_table.column("mine", "Mine", sortable: false, cell_class: "wrap"),
  data_table.column("best", "Best", sortable: false, cell_class: "wrap"),
  data_table.column("missed", "Missed", sortable: false, numeric: true),
  data_table.column("scored", "Scored", sortable: false, numeric: true),
]

pub view Notebook(finished: Game, chosen: Note?, on.choose: Note, on.practice: Step) {
  live review = notes.review(finished)
  live marked = notes.biggest_miss(@review.notes)?.step
  live lines = @review.notes.map(note => line_for(note, @marked)) + [total_line(@review)]
  live table = data_table.table(@lines, line => line.round, columns)

  <section class="notebook" aria-label="Notes">
    <h2>
      if @marked is some(step) {
        <Icon name={icons.triangle_alert}/>
        "Your biggest miss was in round {step + 1}."
      } else {
        "You missed nothing."
      }
    </h2>
    <data_table.Table table={@table} label="Each round's gains, and what it scored" cards={false}>
      view cell(line, field) {
        if field == "missed" and line.is_marked {
          <span class="mark" role="img" aria-label="Biggest miss">
            <Icon name={icons.triangle_alert}/>
          </span>
        }
        if field == "round" and line.step is some(step) {
          <button
            class="plain row-link"
            aria-label="Note {line.round}"
            aria-current={chosen?.step == step}
            on.click={on.choose(@review.notes[step])}
          >
            "{line.round}"
          </button>
        } else {
          "{@table.cell_text(line, field)}"
        }
      }
    </data_table.Table>
    <Luck round={early_veer_step} change={@review.early_luck}/>
    <Luck round={late_veer_step} change={@review.late_luck}/>
    <footer>
      if chosen is some(note) {
        <Legend note={note}/>
        <button on.click={on.practice(note.step)}>"Practice from here"</button>
      } else {
        <p>"Choose a note to see it on your sun."</p>
      }
    </footer>
  </section>
}

view Luck(round: Step, change: Quarters) {
  <p class="luck">
    "The moon's luck after round {round} "<b>{words.gain_from_quarters(change)}</b>
  </p>
}

view Legend(note: Note) {
  <div class="legend">
    if note.best == note.mine {
      <p><i class="mine"></i>"Mine was best"</p>
    } else {
      <p><i class="mine"></i>"Mine: {note.mine.piece.cutout.title}"</p>
      <p><i class="best"></i>"Best: {note.best.piece.cutout.title}"</p>
    }
  </div>
}

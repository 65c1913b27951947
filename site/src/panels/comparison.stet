// Each movement side by side, with the cracks that the chosen one would make.
import fields
import extra/data_table
import ../rules/fit { Fit, Verdict, verdict }
import ../rules/joints { Joint }
import ../rules/movement { Cause }
import ../state/notebook
import ../state/results
import ../words/joint_words { joint_label }
import ../words/movement_words { cause_words }
import ../words/prose { capitalized }
import ./common/ledger { Line, Ledger }

var picked: Cause? = none

// Pairs are left out, unless one has been proposed.
live contenders = results.standings.filter(it => {
  not it.cause.is_pair() or it == results.found.proposal or results.found.rivals.has(it)
})

pub live shown = @contenders.first_where(it => it.cause == @picked) else @contenders[0]

data Row { movement: Text, explained: Int, unexplained: Int, missing: Int }
pub Row is fields.Fields

fn title(found: Fit) -> Text { capitalized(cause_words(found.cause)) }

fn row_for(found: Fit) -> Row {
  Row {
    movement: title(found),
    explained: found.explained,
    unexplained: found.unexplained + notebook.survey.other_cracks.size,
    missing: found.missing,
  }
}

pub view Comparison() {
  live columns = [
    data_table.column("movement", "Movement", sortable: false),
    data_table.column("explained", "Explained", sortable: false, numeric: true),
    data_table.column("unexplained", "Unexplained", sortable: false, numeric: true),
    data_table.column("missing", "Missing", sortable: false, numeric: true),
  ]
  live table = data_table.table(@contenders.map(row_for), row => row.movement, @columns)

  <section class="comparison">
    <h2>"What each movement would do"</h2>
    <p class="muted">
      "Pick one to draw it. The counts are of your cracks, and a missing one is a joint that it would crack but you saw closed."
    </p>
    <data_table.Table table={@table} label="Movements" cards={false}>
      view cell(row, field) {
        if field == "movement" {
          <button
            class="link"
            aria-pressed={row.movement == title(@shown)}
            on.click={pick(row.movement)}
          >
            {row.movement}
          </button>
        } else {
          "{@table.cell_text(row, field)}"
        }
      }
    </data_table.Table>
  </section>
  <Ledger id="predicted" title="If {cause_words(@shown.cause)}" lines={predicted_cracks(@shown)}/>
}

fn pick(movement: Str) {
  @picked = @contenders.first_where(it => title(it) == movement)?.cause

  // On a phone, the drawing is above the table and may be out of sight.
  Window.scroll_into_view("sheet")
}

fn predicted_cracks(found: Fit) -> List<Line> {
  prediction = results.patterns.predictions[found.index]
  Joint.all.filter(joint => prediction.sign(joint).is_cracked()).map(joint => {
    sign = prediction.sign(joint)
    remark = remark_on(verdict(notebook.survey.answer(joint), sign))
    Line {
      place: joint_label(joint),
      detail: "{joint_words.crack_words(joint, sign.gap, sign.step)}{remark}",
    }
  })
}

table remark_on(outcome: Verdict) -> Str {
  :explained      => " (found)"
  :unexplained    => " (you saw a different crack)"
  :missing        => " (you saw it closed)"
  :rightly_closed => " (too fine to notice)"
  :unchecked      => ""
}

// Every visit, each of which can be corrected or deleted.
import fields
import icons { Icon }
import locale
import time { Date }
import extra/data_table
import widgets/dialog
import ../state/notebook
import ../state/results
import ../state/visits
import ../words/gauge_words
import ../words/visit_words

data Row { date: Date }
pub Row is fields.Fields

// A visit's gauges share one cell and wrap, so that any number of them fit a phone or the paper.
pub view VisitTable(on.done: Text) {
  live columns = [
    data_table.column("date", "Date", sortable: false),
    data_table.column("readings", "Readings in mm", sortable: false, has_data: false),
  ]
  live rows = notebook.survey.logbook.visits.map(visit => Row { date: visit.date })
  live table = data_table.table(@rows, row => "{row.date}", @columns, is_paged: false)

  action delete(date: Date) {
    skip if running

    if await dialog.confirm(
      "Delete the visit of {locale.date(date)}?",
      detail: "Its readings can't be brought back.",
      accept: "Delete it",
      is_destructive: true,
    ) {
      visits.delete(date)
      await on.done("Deleted the visit of {locale.date(date)}.")
    }
  }

  <section id="visits">
    <h3>"Visits"</h3>
    <data_table.Table table={@table} label="Visits" empty="There are no visits yet." cards={false}>
      view cell(row, field) {
        visit = notebook.survey.logbook.visit_on(row.date) else return
        if field == "date" {
          <div class="when">
            <b>{locale.date(row.date)}</b>
            if visit.temperature is some(degrees) { " " <span class="muted">"{degrees} °C"</span> }
            <Buttons date={row.date} on.delete={delete(row.date)}/>
          </div>
        } else {
          <div class="figures">
            for it in results.fitted {
              <span
                class.several={it.gauge.channels().size > 1}
                class.unread={not visit.readings.has(it.letter)}
              >
                <b>{gauge_words.tag(it.letter)}</b> " {visit_words.reading(it, visit)} "
              </span>
            }
          </div>
        }
      }
    </data_table.Table>
  </section>
}

// Only one correction is open at a time, so that beginning another can't lose what was typed.
view Buttons(date: Date, on.delete) {
  fn correct() {
    visits.begin_correction(date)
    Window.focus("visit")
  }

  <div class="buttons">
    <button
      class="ghost icon small"
      aria-label="Correct the visit of {locale.date(date)}"
      disabled={visits.correcting is not none}
      on.click={correct()}
    >
      <Icon name={icons.pencil}/>
    </button>
    <button
      class="ghost icon small"
      aria-label="Delete the visit of {locale.date(date)}"
      on.click={on.delete()}
    >
      <Icon name={icons.trash_2}/>
    </button>
  </div>
}

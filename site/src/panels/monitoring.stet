// The sheet that goes to the engineer.
import fields
import extra/data_table
import ../rules/lettering { Lettered }
import ../state/notebook
import ../state/results
import ../words/gauge_words
import ../words/purpose_words
import ../words/referral_words
import ./common/gauge_site { Site }
import ./common/heading { Heading }
import ./common/ledger { Ledger }
import ./findings { Conclusion, Explained, Missing, Unexplained }
import ./warnings { EngineerCall }

data Row { tag: Text, place: Text, instrument: Text, purpose: Text }
pub Row is fields.Fields

live rows = results.gauges.map(it => {
  Lettered { letter, gauge } = it
  Row {
    tag: gauge_words.tag(letter),
    place: gauge_words.place(gauge),
    instrument: gauge_words.instrument(gauge),
    purpose: if results.called_for.has(gauge) {
      purpose_words.purpose(
        gauge, notebook.survey, results.found, results.confirmations, results.patterns,
      )
    } else {
      purpose_words.dropped
    },
  }
})

pub view Monitoring() {
  <Heading/>
  <EngineerCall is_on_plan={true}/>
  <Conclusion/>
  <Gauges/>
  <section id="routine">
    <h3>"Readings"</h3>
    <ul>
      for step in referral_words.routine(results.call.urgency) { <li>{step}</li> }
    </ul>
  </section>
  <Unexplained/>
  <Explained/>
  <Missing/>
  <Ledger id="unchecked" title="Not seen, so still to be inspected" lines={findings.unchecked()}/>
  <p class="muted limits">
    "The model is a typical pointed arch of 5.2 m span, made of rigid blocks and carrying only its own weight. It wasn't measured from this bay. Its piers only sink or move outward."
  </p>
}

view Gauges() {
  live columns = [
    data_table.column("place", "Gauge", sortable: false),
    data_table.column("purpose", "What to expect", sortable: false),
  ]
  live table = data_table.table(@rows, row => row.tag, @columns, is_paged: false)

  <section id="gauges">
    <h3>"Gauges to fit"</h3>
    <data_table.Table table={@table} label="Gauges" cards={false}>
      view cell(row, field) {
        if field == "place" {
          <Site tag={row.tag} place={row.place} instrument={row.instrument}/>
        } else {
          <div class="purpose">{row.purpose}</div>
        }
      }
    </data_table.Table>
  </section>
}

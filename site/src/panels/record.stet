// How each fitted gauge has gone, and when it's next due.
import locale
import ../drawing/chart { Chart, Swatch }
import ../rules/lettering { Lettered }
import ../rules/trend
import ../state/calendar
import ../state/notebook
import ../state/results
import ../words/gauge_words
import ../words/prose { listed }
import ../words/purpose_words
import ../words/visit_words
import ./common/gauge_site { Site }

live book = notebook.survey.logbook
live interval = results.call.urgency.days_between_readings

pub view Record() {
  live unread = results.gauges.filter(row => not @book.fitted.has(row.letter))

  if not results.fitted.is_empty() {
    <section id="record">
      <h2>"The record"</h2>
      <div class="cards">
        for row in results.fitted { <GaugeRecord row={row}/> }
      </div>
      if not @unread.is_empty() {
        <p id="unread">
          "Not read yet: {listed(@unread.map(row => gauge_words.tag(row.letter)))}."
        </p>
      }
    </section>
  }
}

view GaugeRecord(row: Lettered) {
  live tag = gauge_words.tag(row.letter)
  live channels = row.gauge.channels()
  live lines = List.filled_by(@channels.size, channel => trend.series(@book, row.letter, channel))

  // This is drawn only for a gauge that has a reading.
  (first, last) = (@lines[0][0].date, @lines[0][@lines[0].size - 1].date)
  due = last.plus_days(@interval) else panic("a visit's date has come")

  <article data-tag={@tag}>
    <Site
      tag={@tag}
      place={gauge_words.place(row.gauge)}
      instrument={gauge_words.instrument(row.gauge)}
    />
    if not results.called_for.has(row.gauge) { <p>{purpose_words.dropped}</p> }
    <p class="dates muted">{visit_words.period(first, last)}</p>
    for i, channel in @channels key i {
      change = trend.change(@lines[i]) else continue
      <p class="change">
        if @channels.size > 1 {
          <Swatch channel={i}/>
          "{gauge_words.channel_name(row.gauge, channel)} changed by {change} mm"
        } else {
          "Changed by {change} mm"
        }
      </p>
    }
    <Chart
      label="Gauge {@tag}'s change since its first reading, against the date"
      lines={@lines}
      from={@book.visits[0].date}
      to={@book.visits[@book.visits.size - 1].date}
    />
    <p class="due">
      "Due on {locale.date(due)}"
      if calendar.today > due { " " <span class="badge danger">"Overdue"</span> }
    </p>
  </article>
}

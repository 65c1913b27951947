// The fields for one visit.
import browser
import locale
import ../rules/entry { Refusal }
import ../rules/gauge { Gauge }
import ../rules/logbook { Clash }
import ../state/notebook
import ../state/results
import ../state/visits
import ../words/gauge_words
import ../words/visit_words
import ./common/gauge_site { Site }

data Row { tag: Text, gauge: Gauge }

pub view VisitForm(on.done: Text) {
  var problem = ""
  live rows = results.gauges.map(it => Row { tag: gauge_words.tag(it.letter), gauge: it.gauge })
    + visits.entry.strays(results.gauges).map(gauge => Row { tag: "?", gauge })

  fn save() {
    still_grey = copy visits.still_grey
    date = visits.save() catch reason {
      @problem = match reason {
        Refusal(it) => visit_words.refusal(it, still_grey)
        Clash(it) => visit_words.clash(it)
      }

      return
    }

    @problem = ""
    on.done(visit_words.entered(date, still_grey, is_example: notebook.example is not none))
  }

  <form
    class="visit"
    novalidate
    on.submit={save()}
    on.beforeinput={refuse_undo_from_elsewhere(event.handle)}
  >
    <h2 id="visit" tabindex="-1">
      if visits.correcting is some(date) {
        "Correct the visit of {locale.date(date)}"
      } else {
        "Add a visit"
      }
    </h2>
    <p class="muted">
      "Figures are in millimetres. Leave a gauge blank if it wasn't read."
      if not visits.starts.is_empty() {
        " A grey figure is from an earlier visit, and doesn't count until you edit it or press “Reads the same”."
      }
    </p>
    <div class="fields">
      <label>
        "Date"
        <input
          type="date"
          value={visits.entry.date}
          on.input={visits.change_entry(it => it.date = copy value)}
        />
      </label>
      <label>
        "Temperature in °C, if taken"
        <input
          autocomplete="off"
          value={visits.entry.temperature}
          on.input={visits.change_entry(it => it.temperature = copy value)}
        />
      </label>
    </div>
    // The caret stays with its gauge, whose letter and place in the form can both change.
    for row in @rows key row.gauge { <GaugeFields tag={row.tag} gauge={row.gauge}/> }
    if @problem != "" { <p id="problem" class="danger" role="alert">{@problem}</p> }
    <footer>
      if visits.correcting is none {
        <button class="primary">"Add visit"</button>
      } else {
        <button class="primary">"Save correction"</button>
        <button type="button" on.click={drop_correction()}>"Leave it as it was"</button>
      }
    </footer>
  </form>
}

fn drop_correction() {
  visits.end_correction()
  Window.focus("visit")
}

// The figures are taken first, since a change to the entry may move its date past midnight.
fn mark_as_same(gauge: Gauge) {
  shown = copy visits.starts
  visits.change_entry(it => it.mark_as_same(gauge, shown))
}

// A browser keeps one history for all fields, so Ctrl+Z in one would run on into the one before.
fn refuse_undo_from_elsewhere(handle: EventHandle) {
  change = browser.event_of(handle)?.as<InputEvent>() else return
  field = change.target?.as<Element>() else return
  if change.input_type.starts_with("history") and not field.matches(":focus") {
    change.prevent_default()
  }
}

// The fields don't ask for a phone's number pad, since some of those have no minus.
view GaugeFields(tag: Str, gauge: Gauge) {
  <div class="gauge-fields" data-tag={tag}>
    <Site tag={tag} place={gauge_words.place(gauge)} instrument={gauge_words.instrument(gauge)}/>
    <div class="fields">
      for i, channel in gauge.channels() key i {
        field = visits.entry.field(gauge, i, visits.starts)
        <label>
          <span>
            <span class="sr-only">"Gauge {tag}: "</span>{gauge_words.channel_name(gauge, channel)}
          </span>
          <input
            autocomplete="off"
            class.starting={field is :starting(_)}
            value={field.text()}
            on.input={visits.change_entry(it => it.set_figure(gauge, i, value))}
          />
        </label>
      }
      if visits.starts.get(gauge) is some(last) {
        <div class="last-read">
          <p class="muted">"Last read on {locale.date(last.date)}."</p>
          <button
            type="button"
            class="small"
            aria-label="Gauge {tag} reads the same"
            disabled={not visits.entry.has_starting_figure(gauge, visits.starts)}
            on.click={mark_as_same(gauge)}
          >
            "Reads the same"
          </button>
        </div>
      }
    </div>
  </div>
}

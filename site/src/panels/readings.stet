// Where the gauges' readings are entered and kept.
import ../state/visits
import ./common/heading { Heading }
import ./record { Record }
import ./visit_form { VisitForm }
import ./visit_table { VisitTable }
import ./warnings { EngineerCall, LostSurveyWarning }

pub view Readings() {
  var news = ""

  // A change can bring a warning, which would be out of sight from the foot of the form.
  fn announce(words: Str) {
    @news = words
    Window.focus("news")
  }

  <div id="news" tabindex="-1">
    <Heading/>
    <LostSurveyWarning/>
    <EngineerCall/>
    <p role="status">{@news}</p>
  </div>
  <VisitForm key={visits.correcting} on.done={announce(value)}/>
  <Record/>
  <VisitTable on.done={announce(value)}/>
}

// The bay's name and the date, at the head of each part that's printed.
import icons { Icon }
import locale
import ../../state/calendar
import ../../state/notebook

pub view Heading() {
  <div class="heading">
    <input
      aria-label="Building and bay"
      placeholder="Name the building and bay"
      value={notebook.survey.name}
      on.input={notebook.rename(value)}
    />
    <p class="printed-name">{notebook.survey.name}</p>
    <span class="muted">{locale.date(calendar.today)}</span>
    <button class="primary" on.click={Window.print()}><Icon name={icons.printer}/>"Print"</button>
  </div>
}

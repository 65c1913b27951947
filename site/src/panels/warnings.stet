// What shouldn't wait until someone opens the plan.
import ../advice
import ../notebook
import ../remarks
import ../rules/plan

pub view UrgentWarning() {
  if plan.urgency(notebook.survey) == :today {
    <p id="urgent" class="alert danger" role="alert">{advice.referral(notebook.survey)}</p>
  }
  <AlarmWarning/>
}

pub view AlarmWarning() {
  if not notebook.alarms.is_empty() {
    <p id="alarm" class="alert danger" role="alert">{remarks.warning(notebook.alarms)}</p>
  }
}

pub view LostSurveyWarning() {
  if notebook.is_unreadable {
    <p class="alert warning" role="alert">
      "The survey that this browser had saved couldn't be read, so this one starts blank."
    </p>
  }
}

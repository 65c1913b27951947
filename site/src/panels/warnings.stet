// The call for an engineer, and the warning that a survey was lost.
import ../state/notebook
import ../state/results
import ../words/referral_words

// The plan's referral is part of the sheet. Anywhere else it's news, and is announced.
pub view EngineerCall(is_on_plan: Bool = false) {
  if results.call.shows_referral(is_on_plan) {
    reason = results.call.reason
    if is_on_plan {
      <p id="referral" class="alert" class.danger={reason.urgency() == :today}>
        {referral_words.sentence(reason)}
      </p>
    } else {
      <p id="urgent" class="alert danger" role="alert">{referral_words.sentence(reason)}</p>
    }
  }
  if not results.call.alarms.is_empty() {
    <p id="alarm" class="alert danger" role="alert">
      {referral_words.warning(results.call.alarms)}
    </p>
  }
}

pub view LostSurveyWarning() {
  if notebook.is_unreadable {
    <p class="alert warning" role="alert">
      "The survey that this browser had saved couldn't be read, so this one starts blank."
    </p>
  }
}

// The interview, one joint at a time.
import icons { Icon }
import widgets/dialog
import ../rules/joints { joint_count }
import ../state/history
import ../state/notebook
import ../state/parts
import ../state/progress
import ../state/results
import ../state/visits
import ../words/finding_words
import ./example_picker { ExamplePicker }
import ./other_cracks { OtherCracks }
import ./question { Question }
import ./warnings { EngineerCall, LostSurveyWarning }

pub view Interview() {
  live answered = notebook.survey.answered_count()

  <LostSurveyWarning/>
  <div class="progress">
    <progress max={joint_count} value={@answered} aria-label="Joints answered"></progress>
    <span class="muted">"{@answered} of {joint_count} joints"</span>
    if progress.follow_up is none {
      <button class="ghost small" disabled={not history.can_undo} on.click={take_back()}>
        <Icon name={icons.undo_2}/>"Undo"
      </button>
    } else {
      <button class="ghost small" on.click={back_to_first_question()}>
        <Icon name={icons.arrow_left}/>"Back"
      </button>
    }
    // An example that was cleared would pass for the mason's own bay, and isn't saved.
    if notebook.example is none {
      <button
        class="ghost small"
        disabled={notebook.survey.is_blank() and notebook.survey.logbook.visits.is_empty()}
        on.click={start_over()}
      >
        "Start over"
      </button>
    }
  </div>
  if progress.current_joint is some(joint) { <Question joint={joint}/> } else { <Finished/> }
  <EngineerCall/>
  <SoFar/>
  <OtherCracks/>
  <ExamplePicker/>
}

action start_over() {
  skip if running

  if await dialog.confirm(
    "Clear every answer for this bay?",
    detail: if visits.has_any { "This also clears every visit, with its readings." } else { "" },
    accept: "Clear them",
    is_destructive: true,
  ) {
    progress.start_over()
  }
}

action take_back() {
  skip if running

  if history.would_clear_visits {
    is_sure = await dialog.confirm(
      "Go back to the bay before this one?",
      detail: "This clears every visit that you've entered or begun since starting over.",
      accept: "Go back",
      is_destructive: true,
    )

    if not is_sure { return }
  }

  progress.take_back()
}

fn back_to_first_question() {
  progress.drop_unfinished()
  Window.focus("prompt")
}

fn see_findings() {
  parts.turn_to(:findings)
  Window.focus("top")
}

view Finished() {
  <section class="finished">
    <h2 id="prompt" tabindex="-1">"That's every joint"</h2>
    <p class="muted">"To change an answer, pick its number on the drawing."</p>
  </section>
}

view SoFar() {
  live is_finished = progress.current_joint is none

  if not notebook.survey.is_blank() {
    <section class="so-far">
      <div role="status">
        <p class="eyebrow">
          if @is_finished { "What the cracks say" } else { "So far" }
        </p>
        <p id="so-far">{finding_words.headline(notebook.survey, results.found)}</p>
        if finding_words.caveat(results.found) is some(caveat) { <p>{caveat}</p> }
        if not results.found.rivals.is_empty() {
          <p class="muted">
            "{results.found.rivals.size.with_noun("other explanation is", "other explanations are")} just as likely."
          </p>
        }
      </div>
      <button class.primary={@is_finished} on.click={see_findings()}>"See the findings"</button>
    </section>
  }
}

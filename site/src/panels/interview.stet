// The interview, one joint at a time.
import icons { Icon }
import ../notebook
import ../rules/joints { joint_count }
import ./question { Question }

pub view Interview() {
  live answered = notebook.survey.answered_count()

  <div class="progress">
    <progress max={joint_count} value={@answered} aria-label="Joints answered"></progress>
    <span class="muted">"{@answered} of {joint_count} joints"</span>
    if notebook.stage == :state {
      <button class="ghost small" disabled={not notebook.can_undo} on.click={notebook.take_back()}>
        <Icon name={icons.undo_2}/>"Undo"
      </button>
    } else {
      <button class="ghost small" on.click={back_to_first_question()}>
        <Icon name={icons.arrow_left}/>"Back"
      </button>
    }
  </div>
  if notebook.current_joint is some(joint) { <Question joint={joint}/> } else { <Finished/> }
}

fn back_to_first_question() {
  notebook.go_to(:state)
  Window.focus("prompt")
}

view Finished() {
  <section class="finished">
    <h2 id="prompt" tabindex="-1">"That's every joint"</h2>
  </section>
}

// The questions about one joint.
import ../drawing/close_up { CloseUp }
import ../rules/joints { Joint }
import ../rules/survey { Crack, Gap, Step }
import ../state/notebook
import ../state/progress
import ../words/joint_words { joint_label }
import ../words/prose { capitalized }

pub view Question(joint: Joint) {
  live recorded = notebook.survey.answer(joint)

  <section class="question">
    <h2>{joint_label(joint)}</h2>
    <p class="muted">{joint_words.where_to_look(joint)}</p>
    if @recorded != :unasked {
      <p class="earlier">"Recorded so far: {joint_words.answer_words(joint, @recorded)}."</p>
    }
    <h3 id="prompt" tabindex="-1">
      <span class="sr-only">"{joint.title}: "</span>
      {prompt(joint, progress.follow_up)}
    </h3>
    <div class="choices" role="group" aria-labelledby="prompt">
      match progress.follow_up {
        none => <StateChoices joint={joint}/>
        some(:gap(has_step)) => <GapChoices joint={joint} has_step={has_step}/>
        some(:step(gap)) => <StepChoices joint={joint} gap={gap}/>
      }
    </div>
  </section>
}

fn prompt(joint: Joint, follow_up: progress.FollowUp?) -> Text {
  match follow_up {
    none => "What do you see at this joint?"
    some(:gap(_)) => "Is the gap wider at the {joint_words.top_of(joint)}?"
    some(:step(_)) => "Which way has it slid?"
  }
}

view StateChoices(joint: Joint) {
  <Choice label="It's closed" on.choose={progress.answer(joint, :closed)}>
    <CloseUp joint={joint}/>
  </Choice>
  <Choice label="A gap" on.choose={progress.ask_further(joint, :gap(false))}>
    <CloseUp joint={joint} gap={:even}/>
  </Choice>
  <Choice label="A step" on.choose={progress.ask_further(joint, :step(:shut))}>
    <CloseUp joint={joint} step={:left_lower}/>
  </Choice>
  <Choice label="A gap and a step" on.choose={progress.ask_further(joint, :gap(true))}>
    <CloseUp joint={joint} gap={:even} step={:left_lower}/>
  </Choice>
  <Choice label="I can't see it" on.choose={progress.answer(joint, :unseen)}>
    <CloseUp joint={joint} is_hidden={true}/>
  </Choice>
}

view GapChoices(joint: Joint, has_step: Bool) {
  fn choose(gap: Gap) {
    if has_step {
      progress.ask_further(joint, :step(gap))
    } else {
      progress.answer(joint, :cracked(Crack { gap }))
    }
  }

  for gap in [Gap.wider_at_top, Gap.wider_at_bottom, Gap.even, Gap.unclear] {
    <Choice label={gap_label(joint, gap)} on.choose={choose(gap)}>
      <CloseUp joint={joint} gap={gap}/>
    </Choice>
  }
}

fn gap_label(joint: Joint, gap: Gap) -> Text {
  match gap {
    :wider_at_top => "Wider at the {joint_words.top_of(joint)}"
    :wider_at_bottom => "Wider at the {joint_words.bottom_of(joint)}"
    :even => "About even"
    :unclear | :shut => "I can't tell"
  }
}

view StepChoices(joint: Joint, gap: Gap) {
  for step in [Step.left_lower, Step.right_lower, Step.unclear] {
    label = if step == :unclear {
      "I can't tell"
    } else {
      capitalized(joint_words.slide_words(joint, step))
    }
    <Choice label={label} on.choose={progress.answer(joint, :cracked(Crack { gap, step }))}>
      <CloseUp joint={joint} gap={gap} step={step}/>
    </Choice>
  }
}

view Choice(label: Str, children: view(), on.choose) {
  // The next question appears under the pointer, so the second click of a double click would
  // answer for a joint that nobody had looked at. A key that's held down would do the same, if the
  // focus stayed here.
  fn press(click_count: Int) {
    if click_count > 1 { return }
    on.choose()
    Window.focus("prompt")
  }

  <button class="choice plain" on.click={press(event.click_count)}>
    children() <span>{label}</span>
  </button>
}

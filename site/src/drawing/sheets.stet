// The drawing that goes beside each part of the page.
import ../model/pose { at_rest }
import ../notebook
import ../rules/joints { Joint }
import ../wording
import ./markers { Legend, Marker, ReportedCrack, tone_of }
import ./stonework { Elevation }

// The bay as it was built, with only what the mason has said, so as not to lead the next answer.
pub view SurveySheet(on.pick: Joint) {
  live pose = at_rest()

  <Elevation pose={@pose} label="The bay, with the cracks that you've reported">
    for joint in Joint.all key joint.name {
      if notebook.survey.crack(joint) is some(crack) {
        <ReportedCrack joint={joint} crack={crack} pose={@pose} tone={:cracked}/>
      }
    }
    for joint in Joint.all key joint.name {
      <Marker
        joint={joint}
        pose={@pose}
        tone={tone_of(notebook.survey.answer(joint))}
        label={marker_label(joint)}
        is_current={notebook.current_joint == joint}
        on.pick={on.pick(joint)}
      />
    }
  </Elevation>
  <figcaption>
    <Legend tones={[:unasked, :unseen, :closed, :cracked]}/>
    <p>"Pick any number to answer for that joint, or to change your answer."</p>
  </figcaption>
}

fn marker_label(joint: Joint) -> Text {
  "{wording.joint_label(joint)}: {wording.answer_words(joint, notebook.survey.answer(joint))}"
}

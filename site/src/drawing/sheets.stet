// The drawing that goes beside each part of the page.
import ../model/pose { at_rest }
import ../rules/joints { Joint }
import ../rules/plan { target_of }
import ../rules/prediction { Prediction }
import ../state/notebook
import ../state/progress
import ../state/results
import ../words/gauge_words
import ../words/joint_words { joint_label }
import ../words/movement_words { cause_words }
import ./damage { Damage, Openings, verdict_at }
import ./exaggeration { exaggerated }
import ./gauges { GaugeMark }
import ./markers { Legend, Marker, ReportedCrack, Tone, judged_tone, tone_of }
import ./movement { ThrustLine }
import ./stonework { Elevation }

// The bay as it was built, with only what the mason has said, so as not to lead the next answer.
pub view SurveySheet(on.pick: Joint) {
  live pose = at_rest()

  <Elevation pose={@pose} label="The bay, with the cracks that you've reported">
    for joint in Joint.all key joint.name {
      if notebook.survey.crack(joint) is some(crack) {
        <ReportedCrack joint={joint} crack={crack} pose={@pose} tone={:cracked}/>
      }
    }
    for joint in Joint.all key joint.name {
      <Marker
        joint={joint}
        pose={@pose}
        tone={tone_of(notebook.survey.answer(joint))}
        label={marker_label(joint)}
        is_current={progress.current_joint == joint}
        on.pick={on.pick(joint)}
      />
    }
  </Elevation>
  <figcaption>
    <Legend tones={[:unasked, :unseen, :closed, :cracked]}/>
    <p class="wide-only">"Pick any number to answer for that joint, or to change your answer."</p>
  </figcaption>
}

var percent = 100
var shows_thrust = false

const growing_ms = 1100.0

// The bay after one of the catalogue's movements, or as it was built if `index` is none.
pub view MovementSheet(index: Size?, on.pick: Joint) {
  var growth = 1.0
  live prediction = index.map(it => results.patterns.predictions[it])
  live pose = index.map(
    it => exaggerated(results.patterns.poses[it], @growth * F64(@percent) / 100.0)
  ) else at_rest()

  // Seeing the stones move says more than seeing where they end up.
  task grow {
    restart on index

    @growth = 1.0
    if Window.matches_media("(prefers-reduced-motion: reduce)") { return }
    @growth = 0.0
    start = await Window.next_frame()
    while @growth < 1.0 {
      elapsed = min(((await Window.next_frame()) - start) / growing_ms, 1.0)
      @growth = elapsed * elapsed * (3.0 - 2.0 * elapsed)
    }
  }

  <Elevation pose={@pose} label={sheet_label(@prediction)}>
    view behind_arch() {
      <Openings joints={[Joint.wall]} prediction={@prediction} pose={@pose}/>
    }
    <Damage prediction={@prediction} pose={@pose}/>
    if @shows_thrust and index is not none { <ThrustLine pose={@pose}/> }
    for joint in Joint.all key joint.name {
      <Marker
        joint={joint}
        pose={@pose}
        tone={judged_tone(verdict_at(joint, @prediction))}
        label={marker_label(joint)}
        is_current={false}
        on.pick={on.pick(joint)}
      />
    }
  </Elevation>
  <figcaption>
    <Legend tones={tones_in_use(@prediction)}/>
    if @prediction is some(shown) {
      <p>
        "Greatly exaggerated. "
        if has_unreported_crack(shown) { "A yellow crack is predicted, but wasn't reported." }
      </p>
      <div class="controls">
        <label>"Exaggeration" <input type="range" min="0" max="100" value={edit @percent}/></label>
        <label>
          <input type="checkbox" role="switch" checked={edit @shows_thrust}/>"Line of thrust"
        </label>
      </div>
    }
  </figcaption>
}

// The proposed movement with the gauges on it. It holds still, since this is the one that's
// printed.
pub view GaugeSheet() {
  live pose = if results.proposed is none {
    at_rest()
  } else {
    exaggerated(results.proposed_pose, 0.6)
  }

  <Elevation pose={@pose} label="{sheet_label(results.proposed)}, and where each gauge goes">
    view behind_arch() {
      <Openings joints={[Joint.wall]} prediction={results.proposed} pose={@pose}/>
    }
    <Damage prediction={results.proposed} pose={@pose}/>
    for i, row in results.gauges {
      <GaugeMark
        gauge={row.gauge}
        tag={gauge_words.tag(row.letter)}
        neighbours={results.gauges[..i].count(it => target_of(it.gauge) == target_of(row.gauge))}
        pose={@pose}
      />
    }
  </Elevation>
  <figcaption>
    <p>
      "Each letter is a gauge in the plan. "
      if results.gauges.any(it => it.gauge is :noted(_, _)) {
        "Those on cracks away from the joints aren't drawn. "
      }
      if results.proposed is not none { "The movement is greatly exaggerated. " }
      "Red cracks are explained, purple ones aren't, and yellow ones are only predicted."
    </p>
  </figcaption>
}

fn tones_in_use(prediction: Prediction?) -> List<Tone> {
  Tone.all.filter(
    tone => Joint.all.any(joint => judged_tone(verdict_at(joint, prediction)) == tone)
  )
}

fn has_unreported_crack(shown: Prediction) -> Bool {
  Joint.all.any(joint => shown.sign(joint).is_cracked() and verdict_at(joint, shown) != :explained)
}

fn sheet_label(prediction: Prediction?) -> Text {
  shown = prediction else return "The bay, with the cracks that you've reported"
  "The bay, exaggerated to show how it would look if {cause_words(shown.cause)}"
}

fn marker_label(joint: Joint) -> Text {
  "{joint_label(joint)}: {joint_words.answer_words(joint, notebook.survey.answer(joint))}"
}

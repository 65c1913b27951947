// A movement's cracks, set against the ones that were reported.
import ../model/pose { Pose }
import ../rules/fit { Verdict, verdict }
import ../rules/joints { Joint }
import ../rules/prediction { Prediction, Sign }
import ../state/notebook
import ./markers { ReportedCrack }
import ./movement { Arrow, Ghost, Opening }

// The cracks that the movement makes, and over them the reported ones that it doesn't explain.
pub view Damage(prediction: Prediction?, pose: Pose) {
  if prediction is some(shown) {
    <Ghost/>
    <Openings
      joints={Joint.all.filter(joint => joint != :wall)}
      prediction={prediction}
      pose={pose}
    />
    for movement in shown.cause.movements() key movement.name { <Arrow movement={movement}/> }
  }
  for joint in Joint.all key joint.name {
    if notebook.survey.crack(joint) is some(crack)
        and verdict_at(joint, prediction) == :unexplained {
      <ReportedCrack joint={joint} crack={crack} pose={pose} tone={:unexplained}/>
    }
  }
}

pub view Openings(joints: [Joint], prediction: Prediction?, pose: Pose) {
  for joint in joints key joint.name {
    if prediction is some(shown) and shown.sign(joint).is_cracked() {
      <Opening joint={joint} pose={pose} is_explained={verdict_at(joint, shown) == :explained}/>
    }
  }
}

// With no movement, no joint is expected to show anything.
pub fn verdict_at(joint: Joint, prediction: Prediction?) -> Verdict {
  verdict(notebook.survey.answer(joint), prediction?.sign(joint) else Sign {})
}

// What the plan says to expect of each gauge.
import ../model/catalogue { Catalogue }
import ../model/forecast { Bounds, Forecast, forecast }
import ../rules/diagnosis { Diagnosis, Place, likeliest_explanations }
import ../rules/gauge { Gauge, Mount }
import ../rules/joints { Joint }
import ../rules/movement { Movement }
import ../rules/plan
import ../rules/survey { Survey }
import ../rules/trend { Confirmation }
import ./joint_words
import ./movement_words
import ./prose { listed }

pub const dropped = "No longer called for. Keep reading it until the engineer says otherwise."

// `found` and `confirmed` are this survey's, and `patterns` is the catalogue that it was judged by.
pub fn purpose(
  gauge: Gauge,
  survey: Survey,
  found: Diagnosis,
  confirmed: [Confirmation],
  patterns: Catalogue,
) -> Text {
  match gauge {
    :across(joint, mount) if found.explained.has(joint) =>
      explained(joint, mount, survey, found, patterns)
    :across(joint, _) => unexplained(:joint(joint), survey, found, confirmed)
    :noted(note, _) => unexplained(:elsewhere(note), survey, found, confirmed)
    :pier(_) | :span if found.proposal is none =>
      "A baseline, against which any later movement will show."
    :pier(movement) => on_pier(movement, found)
    :span => "Any widening flattens the arch."
  }
}

fn explained(
  joint: Joint,
  mount: Mount,
  survey: Survey,
  found: Diagnosis,
  patterns: Catalogue,
) -> Text {
  best = found.proposal else panic("only a proposal explains a crack")

  // Cracks don't give the sizes of two movements well enough to quote figures.
  if best.cause.is_pair() { return "Should grow in step with the piers' gauges." }
  partings = likeliest_explanations(joint, best, survey, patterns.predictions)
    .map(index => patterns.poses[index].parting(joint))
  forecast_words(joint, forecast(mount, partings))
}

fn unexplained(crack: Place, survey: Survey, found: Diagnosis, confirmed: [Confirmation]) -> Text {
  if found.points_to_another_cause(crack, survey, confirmed) {
    "Unexplained. Growth here points to another cause."
  } else {
    "Unexplained. Shows whether the crack is growing."
  }
}

fn on_pier(movement: Movement, found: Diagnosis) -> Text {
  question = "Shows whether the pier is {movement_words.doing(movement.manner)}."
  is_tied = not found.rivals.is_empty() and plan.is_part_of(movement, found.suspects())
  "{question}{if is_tied { " This helps to settle the tie." } else { "" }}"
}

fn forecast_words(joint: Joint, expected: Forecast) -> Text {
  var changes = List<Text>()
  if expected.opening is some(bounds) {
    opening = change_words("open", bounds)
    changes.push(match expected.wider_end {
      some(end) => "{opening} at the {joint_words.end_of(joint, end)}"
      none => opening
    })
  }

  if expected.slide is some(bounds) { changes.push(change_words("slide", bounds)) }
  "Should {listed(changes)} for each 10 mm that the capital moves."
}

fn change_words(verb: Str, millimetres: Bounds) -> Text {
  (from, to) = (rounded(millimetres.least), rounded(millimetres.most))

  // They're compared as numbers, since 4.96 is written "5.0" and 5.2 is written "5".
  if from.to_float() == to.to_float() {
    "{verb} about {to} mm"
  } else {
    "{verb} about {from} to {to} mm"
  }
}

// A joint that stays shut can come out a hair below zero, which would be written "-0.0".
fn rounded(millimetres: F64) -> Text {
  millimetres.abs().to_fixed(if millimetres < 5.0 { 1 } else { 0 })
}

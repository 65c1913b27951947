// Puts the monitoring plan into words.
import ./model/pose { Pose }
import ./rules/diagnosis { Diagnosis }
import ./rules/joints { Joint }
import ./rules/movement { Movement }
import ./rules/plan { Gauge }
import ./rules/survey { Survey }
import ./summary
import ./wording

// A to Z, and then A2 to Z2 and so on.
pub fn tag(index: Size) -> Text {
  letter = "ABCDEFGHIJKLMNOPQRSTUVWXYZ"[index % 26..index % 26 + 1]
  if index < 26 { letter } else { "{letter}{index / 26 + 1}" }
}

pub fn place(gauge: Gauge) -> Text {
  match gauge {
    :crack(it) => summary.place_label(it)
    :pier(movement) => wording.capitalized("{movement.side.name} pier")
    :span => "Between the capitals"
  }
}

pub fn instrument(gauge: Gauge, survey: Survey) -> Text {
  match gauge {
    :crack(:joint(joint)) => across(joint, mount_at(joint, survey))
    :crack(:elsewhere(_)) => "Two-way tell-tale across its widest part"
    :pier(movement) => match movement.manner {
      :sank => "Levelling pin in the plinth, read from a benchmark outside the bay"
      :leaned => "Plumb line from the capital"
      :spread => "Tape from the plinth to a pin in the middle of the floor"
    }
    :span => "Tape or laser across the span"
  }
}

// How a gauge is fixed across a joint. Its description and its forecast both go by this.
type Spot = top | bottom | middle | each_end
data Mount { spot: Spot, reads_slide: Bool }

// Studs read only opening, so anything that has slid needs a gauge that reads both ways.
fn mount_at(joint: Joint, survey: Survey) -> Mount {
  crack = survey.crack(joint) else panic("only cracks are gauged")
  spot: Spot = match crack.gap {
    :wider_at_top => :top
    :wider_at_bottom => :bottom
    :unclear => :each_end
    :even | :shut => :middle
  }

  Mount { spot, reads_slide: crack.step != :flush }
}

fn across(joint: Joint, mount: Mount) -> Text {
  device = if mount.reads_slide { "Two-way tell-tale" } else { "Demec studs" }
  match mount.spot {
    :top => "{device} at the {wording.top_of(joint)}"
    :bottom => "{device} at the {wording.bottom_of(joint)}"
    :each_end => "{device} at each end, to find its shape"
    :middle => "{device} across the middle"
  }
}

// `pose` is the proposed movement's, at its natural size.
pub fn purpose(gauge: Gauge, survey: Survey, found: Diagnosis, pose: Pose) -> Text {
  best = found.proposal else return match gauge {
    :crack(_) if found.outcome(survey) == :none_fits => blames_another_cause
    :crack(_) => blames_nothing
    else => "A baseline, against which any later movement will show."
  }

  match gauge {
    :crack(:joint(joint)) if found.explained.has(joint) => {
      // Cracks don't give the sizes of two movements well enough to quote figures.
      if best.cause.is_pair() {
        "Should grow in step with the piers' gauges."
      } else {
        forecast(joint, mount_at(joint, survey), pose)
      }
    }
    :crack(:joint(joint)) if found.foreign.has(joint) => blames_another_cause
    :crack(_) => blames_nothing
    :pier(movement) => "{question(movement)}{if found.rivals.is_empty() { "" } else { " This helps to settle the tie." }}"
    :span => "Any widening flattens the arch."
  }
}

const blames_another_cause = "Unexplained. Growth here points to another cause."
const blames_nothing = "Unexplained. Shows whether the crack is growing."

fn question(movement: Movement) -> Text {
  doing = match movement.manner {
    :sank => "sinking"
    :leaned => "leaning further"
    :spread => "moving outward"
  }

  "Shows whether the pier is {doing}."
}

// In millimetres, for each 10 mm that the capital moves. Anything less isn't worth quoting.
const least_reading = 0.1

fn forecast(joint: Joint, mount: Mount, pose: Pose) -> Text {
  parting = pose.parting(joint)
  (top, bottom, slide) = (parting.top * 10.0, parting.bottom * 10.0, parting.slip.abs() * 10.0)
  opening = match mount.spot {
    :top => top
    :bottom => bottom
    :middle => (top + bottom) / 2.0
    :each_end => max(top, bottom)
  }

  var changes = List<Text>()
  if mount.spot == :each_end and (top - bottom).abs() >= least_reading {
    wider_end = if top > bottom { wording.top_of(joint) } else { wording.bottom_of(joint) }
    changes.push("{reading("open", opening)} at the {wider_end}")
  } else if opening >= least_reading {
    changes.push(reading("open", opening))
  }

  if mount.reads_slide and slide >= least_reading { changes.push(reading("slide", slide)) }
  "Should {wording.listed(changes)} for each 10 mm that the capital moves."
}

fn reading(verb: Str, millimetres: F64) -> Text {
  "{verb} about {millimetres.to_fixed(if millimetres < 5.0 { 1 } else { 0 })} mm"
}

pub fn referral(survey: Survey) -> Text {
  // No survey lets the mason do without an engineer, and an urgent one is put as urgent.
  claim result.contains("structural engineer")
  claim if plan.urgency(survey) == :today {
    result.ends_with("Keep people out from under it, and call a structural engineer today.")
      or result.ends_with("keep people out from under it, and call a structural engineer today.")
  }

  // Only a crack that may be hidden leaves room for an "unless".
  claim if plan.has_slipped_stone(survey)
      or plan.urgency(survey) == :today and plan.could_hide_fourth_crack(survey).is_empty() {
    result.ends_with("Keep people out from under it, and call a structural engineer today.")
  }

  claim result.starts_with("A stone of the arch has slid.") == plan.has_slipped_stone(survey)

  hidden = plan.could_hide_fourth_crack(survey)
  match plan.urgency(survey) {
    :today if not hidden.is_empty() and not plan.has_slipped_stone(survey) => {
      joints = wording.listed(hidden.map(joint => "{joint.number()}"), conjunction: "or")
      "The arch has cracked at three joints, and a fourth crack could be hidden at joint {joints}. Unless you can rule that out now, keep people out from under it, and call a structural engineer today."
    }
    :today => {
      reason = if plan.has_slipped_stone(survey) {
        "A stone of the arch has slid."
      } else {
        "The arch has cracked at four joints or more."
      }

      "{reason} Keep people out from under it, and call a structural engineer today."
    }
    :this_month if survey.crack_count() == 0 =>
      "Some joints weren't seen. Have a structural engineer look at them this month."
    :this_month =>
      "Have a structural engineer see this bay this month, or sooner if any crack is fresh."
    :next_inspection => "Give this record to the structural engineer at the next inspection."
  }
}

pub fn routine(survey: Survey) -> List<Text> {
  days = plan.urgency(survey).days_between_readings
  how_often = if days == 1 {
    "every day until the engineer has been, and then as directed"
  } else {
    "every {days} days"
  }

  [
    "Read every gauge {how_often}. Keep on for at least a year, since cracks open and close with the seasons.",
    "Note the temperature with each reading, and photograph each crack beside a scale.",
    "Call the engineer at once if a gauge moves 1 mm between readings, a new crack appears, or any stone or mortar falls.",
    "Gauges that stay still don't clear the bay. Only the engineer can end the watch.",
  ]
}

expect tag(0) == "A" and tag(25) == "Z" and tag(26) == "A2"

// Puts the monitoring plan into words.
import ./model/catalogue { Catalogue }
import ./model/pose { Parting }
import ./rules/diagnosis { Diagnosis, likeliest_explanations }
import ./rules/gauge { Gauge, Mount, Spot }
import ./rules/joints { Joint }
import ./rules/logbook { Letter }
import ./rules/movement { Manner, Movement }
import ./rules/plan
import ./rules/survey { Survey }
import ./rules/trend { confirmations, is_pier_moving }
import ./summary
import ./wording

// A to Z, and then A2 to Z2 and so on.
pub fn tag(index: Letter) -> Text {
  letter = "ABCDEFGHIJKLMNOPQRSTUVWXYZ"[index % 26..index % 26 + 1]
  if index < 26 { letter } else { "{letter}{index / 26 + 1}" }
}

pub fn place(gauge: Gauge) -> Text {
  match plan.target_of(gauge) {
    :crack(it) => summary.place_label(it)
    :pier(movement) => wording.capitalized("{movement.side.name} pier")
    :span => "Between the capitals"
  }
}

pub fn instrument(gauge: Gauge) -> Text {
  match gauge {
    :across(joint, mount) => across(joint, mount)
    :noted(_, _) => "Two-way tell-tale across its widest part"
    :pier(movement) => match movement.manner {
      :sank => "Levelling pin in the plinth, read from a benchmark outside the bay"
      :leaned => "Plumb line from the capital"
      :spread => "Tape from the plinth to a pin in the middle of the floor"
    }
    :span => "Tape or laser across the span"
  }
}

fn across(joint: Joint, mount: Mount) -> Text {
  device = if mount.reads_slide { "Two-way tell-tale" } else { "Demec studs" }
  match mount.spot {
    :top => "{device} at the {wording.top_of(joint)}"
    :bottom => "{device} at the {wording.bottom_of(joint)}"
    :each_end => "{device} at each end, to find its shape"
    :middle => "{device} across the middle"
  }
}

// `patterns` is the catalogue that the diagnosis was made from.
pub fn purpose(gauge: Gauge, survey: Survey, found: Diagnosis, patterns: Catalogue) -> Text {
  // No crack's gauge points away from a movement that the readings confirm.
  confirmed = confirmations(survey.logbook)
  best = found.proposal else return match plan.target_of(gauge) {
    :crack(_) if found.outcome(survey) == :none_fits and not is_pier_moving(confirmed) =>
      blames_another_cause
    :crack(_) => blames_nothing
    else => "A baseline, against which any later movement will show."
  }

  is_confirmed = confirmed.any(it => best.cause.movements().has(it.movement))
  match gauge {
    :across(joint, mount) if found.explained.has(joint) => {
      // Cracks don't give the sizes of two movements well enough to quote figures.
      if best.cause.is_pair() {
        "Should grow in step with the piers' gauges."
      } else {
        partings = likeliest_explanations(joint, best, survey, patterns.predictions)
          .map(index => patterns.poses[index].parting(joint))
        forecast(joint, mount, partings)
      }
    }
    :across(joint, _) if found.foreign.has(joint) and not is_confirmed => blames_another_cause
    :across(_, _) | :noted(_, _) => blames_nothing
    :pier(movement) => {
      is_tied = not found.rivals.is_empty() and plan.is_part_of(movement, found.suspects())
      "{question(movement)}{if is_tied { " This helps to settle the tie." } else { "" }}"
    }
    :span => "Any widening flattens the arch."
  }
}

pub const dropped = "No longer called for. Keep reading it until the engineer says otherwise."

const blames_another_cause = "Unexplained. Growth here points to another cause."
const blames_nothing = "Unexplained. Shows whether the crack is growing."

fn question(movement: Movement) -> Text { "Shows whether the pier is {doing(movement.manner)}." }

pub table doing(manner: Manner) -> Str {
  :sank   => "sinking"
  :leaned => "leaning further"
  :spread => "moving outward"
}

// In millimetres, for each 10 mm that the capital moves. Anything less isn't worth quoting.
const least_reading = 0.1

// Nothing in the survey chooses between these partings, so the forecast covers them all.
fn forecast(joint: Joint, mount: Mount, partings: [Parting]) -> Text {
  openings = partings.map(it => opening(mount.spot, it) * 10.0)
  slides = partings.map(it => it.slip.abs() * 10.0)

  var changes = List<Text>()
  if mount.spot == :each_end and wider_end(joint, partings) is some(end) {
    changes.push("{reading("open", openings)} at the {end}")
  } else if openings.any(it => it >= least_reading) {
    changes.push(reading("open", openings))
  }

  if mount.reads_slide and slides.any(it => it >= least_reading) {
    changes.push(reading("slide", slides))
  }

  "Should {wording.listed(changes)} for each 10 mm that the capital moves."
}

fn opening(spot: Spot, parting: Parting) -> F64 {
  match spot {
    :top => parting.top
    :bottom => parting.bottom
    :middle => (parting.top + parting.bottom) / 2.0
    :each_end => parting.width()
  }
}

// It's none unless every parting is wider at the same end.
fn wider_end(joint: Joint, partings: [Parting]) -> Text? {
  tapers = partings.map(it => (it.top - it.bottom) * 10.0)
  if tapers.all(it => it >= least_reading) { return wording.top_of(joint) }
  if tapers.all(it => it <= -least_reading) { wording.bottom_of(joint) } else { none }
}

fn reading(verb: Str, millimetres: [F64]) -> Text {
  (some(least), some(most)) =
    (millimetres.min(), millimetres.max()) else panic("the proposal's own pattern gives one")
  (from, to) = (rounded(least), rounded(most))

  // They're compared as numbers, since 4.96 is written "5.0" and 5.2 is written "5".
  if from.to_float() == to.to_float() {
    "{verb} about {to} mm"
  } else {
    "{verb} about {from} to {to} mm"
  }
}

// A joint that stays shut can come out a hair below zero, which would be written "-0.0".
fn rounded(millimetres: F64) -> Text {
  millimetres.abs().to_fixed(if millimetres < 5.0 { 1 } else { 0 })
}

expect tag(0) == "A" and tag(25) == "Z" and tag(26) == "A2"

// What a gauge is called: its letter, its place, its instrument and each of its figures.
import ../rules/gauge { Channel, Gauge, Mount }
import ../rules/joints { Joint }
import ../rules/logbook { Letter }
import ../rules/plan
import ./joint_words { place_label }
import ./prose { capitalized }

// A to Z, and then A2 to Z2 and so on.
pub fn tag(index: Letter) -> Text {
  letter = "ABCDEFGHIJKLMNOPQRSTUVWXYZ"[index % 26..index % 26 + 1]
  if index < 26 { letter } else { "{letter}{index / 26 + 1}" }
}

expect tag(0) == "A" and tag(25) == "Z" and tag(26) == "A2"

pub fn place(gauge: Gauge) -> Text {
  match plan.target_of(gauge) {
    :crack(it) => place_label(it)
    :pier(movement) => capitalized("{movement.side.name} pier")
    :span => "Between the capitals"
  }
}

pub fn instrument(gauge: Gauge) -> Text {
  match gauge {
    :across(joint, mount) => across(joint, mount)
    :noted(_, _) => "Two-way tell-tale across its widest part"
    :pier(movement) => match movement.manner {
      :sank => "Levelling pin in the plinth, read from a benchmark outside the bay"
      :leaned => "Plumb line from the capital"
      :spread => "Tape from the plinth to a pin in the middle of the floor"
    }
    :span => "Tape or laser across the span"
  }
}

fn across(joint: Joint, mount: Mount) -> Text {
  device = if mount.reads_slide { "Two-way tell-tale" } else { "Demec studs" }
  match mount.spot {
    :top => "{device} at the {joint_words.top_of(joint)}"
    :bottom => "{device} at the {joint_words.bottom_of(joint)}"
    :each_end => "{device} at each end, to find its shape"
    :middle => "{device} across the middle"
  }
}

pub fn channel_name(gauge: Gauge, channel: Channel) -> Text {
  motion = if channel.is_slide { "Slide" } else { "Opening" }
  match gauge {
    :across(joint, _) if channel.end is some(end) =>
      "{motion} at the {joint_words.end_of(joint, end)}"
    :across(_, _) | :noted(_, _) => motion
    :pier(movement) if movement.manner == :sank => "Figure that grows as the pier sinks"
    :pier(_) => "Figure that grows as the pier goes outward"
    :span => "Span"
  }
}

// A gauge as it's fixed to the stone. Another instrument or spot at the same crack is another
// gauge.
import json { Json }
import ./joints { Joint }
import ./movement { Movement }
import ./survey { Crack, Note }

pub type Spot = top | bottom | middle | each_end

// How a gauge is fixed across a joint. Its description, drawing and forecast all go by this.
pub data Mount { spot: Spot, reads_slide: Bool }

// `twin` tells apart the cracks that were noted in the same words, and counts them from 0.
pub type Gauge = across(Joint, Mount) | noted(note: Note, twin: Size) | pier(Movement) | span

pub Gauge is Json

// Studs read only opening, so anything that has slid needs a gauge that reads both ways.
pub fn mount_for(crack: Crack) -> Mount {
  spot: Spot = match crack.gap {
    :wider_at_top => :top
    :wider_at_bottom => :bottom
    :unclear => :each_end
    :even | :shut => :middle
  }

  Mount { spot, reads_slide: crack.step != :flush }
}

// One of the figures that a gauge gives. Only a gauge at each end has to say which end.
pub data Channel { is_slide: Bool = false, end: End? = none }
pub type End = top | bottom

// A reading has its figures in this order, and is saved that way.
pub fn Gauge.channels(self) -> List<Channel> {
  claim result.size == match self {
    :across(_, mount) =>
      (if mount.reads_slide { 2 } else { 1 }) * (if mount.spot == :each_end { 2 } else { 1 })
    :noted(_, _) => 2
    :pier(_) | :span => 1
  }

  match self {
    :across(_, Mount { spot: :each_end, reads_slide }) =>
      channels_at(:top, reads_slide) + channels_at(:bottom, reads_slide)
    :across(_, mount) => channels_at(none, mount.reads_slide)
    :noted(_, _) => channels_at(none, true)
    :pier(_) | :span => channels_at(none, false)
  }
}

fn channels_at(end: End?, reads_slide: Bool) -> List<Channel> {
  if reads_slide { [Channel { end }, Channel { is_slide: true, end }] } else { [Channel { end }] }
}

// A gauge as it's fixed to the stone. Another instrument or spot at the same crack is another
// gauge.
import json { Json }
import ./joints { Joint }
import ./movement { Movement }
import ./survey { Crack, Note }

pub type Spot = top | bottom | middle | each_end

// How a gauge is fixed across a joint. Its description, drawing and forecast all go by this.
pub data Mount { spot: Spot, reads_slide: Bool }

// `twin` tells apart the cracks that were noted in the same words, and counts them from 0.
pub type Gauge = across(Joint, Mount) | noted(note: Note, twin: Size) | pier(Movement) | span

pub Gauge is Json

// Studs read only opening, so anything that has slid needs a gauge that reads both ways.
pub fn mount_for(crack: Crack) -> Mount {
  spot: Spot = match crack.gap {
    :wider_at_top => :top
    :wider_at_bottom => :bottom
    :unclear => :each_end
    :even | :shut => :middle
  }

  Mount { spot, reads_slide: crack.step != :flush }
}

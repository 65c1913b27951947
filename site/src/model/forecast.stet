// What a gauge across a joint should read, in millimetres for each 10 mm that the capital moves.
import ../rules/gauge { End, Mount, Spot }
import ./pose { Parting }

pub data Bounds { least: F64, most: F64 }

// Only a gauge at each end is told which end is the wider.
pub data Forecast { opening: Bounds?, wider_end: End?, slide: Bounds? }

// Anything less isn't worth quoting.
const least_change = 0.1

// Nothing in the survey chooses between these partings, so the forecast covers them all.
pub fn forecast(mount: Mount, partings: [Parting]) -> Forecast {
  opening = bounds_of(partings.map(it => opening_at(mount.spot, it) * 10.0))
  slide = bounds_of(partings.map(it => it.slip.abs() * 10.0))
  wider_end = if mount.spot == :each_end { common_wider_end(partings) } else { none }
  Forecast {
    opening: if wider_end is not none or opening.most >= least_change { opening } else { none },
    wider_end,
    slide: if mount.reads_slide and slide.most >= least_change { slide } else { none },
  }
}

fn opening_at(spot: Spot, parting: Parting) -> F64 {
  match spot {
    :top => parting.top
    :bottom => parting.bottom
    :middle => (parting.top + parting.bottom) / 2.0
    :each_end => parting.width()
  }
}

// It's none unless every parting is wider at the same end.
fn common_wider_end(partings: [Parting]) -> End? {
  tapers = partings.map(it => (it.top - it.bottom) * 10.0)
  if tapers.all(it => it >= least_change) { return :top }
  if tapers.all(it => it <= -least_change) { :bottom } else { none }
}

fn bounds_of(millimetres: [F64]) -> Bounds {
  (some(least), some(most)) =
    (millimetres.min(), millimetres.max()) else panic("the proposal's own pattern gives one")
  Bounds { least, most }
}

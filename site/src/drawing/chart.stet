// A gauge's change since its first reading, against the date.
import locale
import time { Date }
import ../model/plane { point }
import ../rules/trend { DatedFigure }
import ./figure { line }

const left = 46.0
const right = 312.0
const top = 8.0
const bottom = 84.0

// Each of `lines` is one figure's readings. Every chart runs over the same dates, so a line stops
// short where its gauge wasn't read.
pub view Chart(label: Str, lines: [List<DatedFigure>], from: Date, to: Date) {
  live changes = lines.flat_map(figures => figures.map(it => since_first(it, figures)))

  // The scale takes in the alarm's 1 mm, so that a hundredth doesn't look like a leap.
  live lowest = min(-1.0, (@changes.min() else 0.0).floor())
  live highest = max(1.0, (@changes.max() else 0.0).ceil())
  live days = F64(max(1, time.days_between(from, to)))

  fn x(date: Date) -> F64 {
    left + (right - left) * F64(time.days_between(from, date)) / @days
  }

  fn y(change: F64) -> F64 {
    top + (bottom - top) * (@highest - change) / (@highest - @lowest)
  }

  <svg class="chart" viewBox="0 0 320 104" role="img" aria-label={label}>
    for i, level in [@highest, @lowest] key i {
      <path class="grid" d={line([point(left, y(level)), point(right, y(level))])}/>
      <text x={left - 5.0} y={y(level) + 3.0} text-anchor="end">"{level} mm"</text>
    }
    <path class="zero" d={line([point(left, y(0.0)), point(right, y(0.0))])}/>
    <text x={left} y="100">{locale.date(from)}</text>
    if to != from {
      <text x={right} y="100" text-anchor="end">{locale.date(to)}</text>
    }
    for channel, figures in lines key channel {
      places = figures.map(it => point(x(it.date), y(since_first(it, figures))))
      <g class="trace" data-channel={channel}>
        <path d={line(places)}/>
        for i, place in places key i {
          <circle cx={place.x.round_to(1)} cy={place.y.round_to(1)} r="2"/>
        }
      </g>
    }
  </svg>
}

fn since_first(dated: DatedFigure, figures: [DatedFigure]) -> F64 {
  F64(dated.figure - figures[0].figure)
}

// A sample of one figure's line.
pub view Swatch(channel: Size) {
  <svg class="swatch" viewBox="0 0 20 8" aria-hidden="true">
    <g class="trace" data-channel={channel}><path d="M 0 4 H 20"/></g>
  </svg>
}

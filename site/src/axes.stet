// Where things go on the chart. Across is the order of the records, and never the clock.
import ./readings { Point }
import ./record { ClockTime }
import ./spans { Span }

// A power cut can last for months, which would squeeze everything else out of sight.
const longest_to_scale = 12 * 60

pub fn is_to_scale(span: Span) -> Bool { span.gaps == 0 and span.minutes <= longest_to_scale }

// Each point's place, from 0 for the oldest to 1 for the newest. A span that isn't to scale gets a
// narrow, fixed width, and damaged records are spread evenly over the span that they're in.
pub fn places(point_count: Size, parts: [Span]) -> List<F64> {
  break_width = max(F64(parts.filter(is_to_scale).sum(span => span.minutes)) / 40.0, 5.0)
  var offsets = List.filled(point_count, 0.0), total = 0.0
  for span in parts {
    width = if is_to_scale(span) { F64(span.minutes) } else { break_width }
    for index in span.from..=span.to {
      offsets[index] = total + width * F64(index - span.from) / F64(span.to - span.from)
    }

    total += width
  }

  offsets.map(offset => if total > 0.0 { offset / total } else { 0.5 })
}

// The point that's closest to `x`. Of two that are in one place, it's the newer.
pub fn nearest(xs: [F64], x: F64) -> Size? {
  var best: Size? = none
  for index, other in xs {
    if best is some(found) and (xs[found] - x).abs() < (other - x).abs() { continue }
    best = index
  }

  best
}

pub data Tick { x: F64, clock: ClockTime }

// Round times on the logger's clock, for the part of the chart where `xs` is from 0 to 100. There
// are at most `room` of them, and none in a span that isn't to scale.
pub fn ticks(points: [Point], parts: [Span], xs: [F64], room: Int) -> List<Tick> {
  shown = parts.filter(span => is_to_scale(span) and xs[span.to] >= 0.0 and xs[span.from] <= 100.0)
  sample = shown.first_where(span => span.minutes > 0) else return []
  percent_a_minute = (xs[sample.to] - xs[sample.from]) / F64(sample.minutes)
  least_distance = 100.0 / F64(room)
  step = [1, 5, 10, 15, 30, 60, 120, 180, 360, 720].first_where(
    minutes => F64(minutes) * percent_a_minute >= least_distance
  ) else 1440

  var found = List<Tick>()
  for span in shown {
    start = points[span.from].slot.record()?.clock else continue
    for multiple in start.ceil_div(step)..(start + span.minutes).ceil_div(step) {
      x = xs[span.from] + F64(multiple * step - start) * percent_a_minute
      is_clear = x - (found.last()?.x else -100.0) >= least_distance * 0.75
      if 0.0 <= x <= 100.0 and is_clear { found.push(Tick { x, clock: multiple * step }) }
    }
  }

  found
}

// The temperatures at the bottom and the top of the chart, and between its grid lines.
pub data Scale { low: Int, high: Int, step: Int } where low < high and step > 0

// A scale that has room for every reading, and for the limit.
pub fn scale(points: [Point], limit: Int) -> Scale {
  known = points.filter_map(point => point.temperature())
  (low, high) = (min(known.min() else limit, limit) - 5, max(known.max() else limit, limit) + 5)
  step = [10, 20, 50, 100, 200].first_where(size => high - low <= size * 7)
    else (high - low).ceil_div(3000) * 500
  Scale { low: low.floor_div(step) * step, high: high.ceil_div(step) * step, step }
}

pub fn Scale.lines(self) -> List<Int> {
  List.filled_by((@high - @low) / @step + 1, line => @low + line * @step)
}

// How far down the chart a temperature is, as a percentage.
pub fn Scale.y(self, temperature: Int) -> F64 {
  100.0 * F64(@high - temperature) / F64(@high - @low)
}

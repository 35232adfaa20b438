// Which part of the chart is in view, in thousandths of the whole.
import widgets/range_slider { Range }

pub const whole = Range { low: 0, high: 1000 }
pub const narrowest = 20

// A range of about this width, with its middle as near to `middle` as the ends allow.
pub fn around(middle: Int, width: Int) -> Range {
  claim 0 <= result.low and result.high <= whole.high and result.high - result.low >= narrowest
  claim if 0 <= middle <= whole.high { result.low <= middle <= result.high }

  size = width.clamp(narrowest, whole.high)
  low = (middle - size / 2).clamp(0, whole.high - size)
  Range { low, high: low + size }
}

// Where a place from 0 to 1 falls, as a percentage of the view. The slider's thumbs can be brought
// together, so the view may be wider than they are apart.
pub fn percent(place: F64, range: Range) -> F64 {
  shown = around((range.low + range.high) / 2, range.high - range.low)
  100.0 * (place * F64(whole.high) - F64(shown.low)) / F64(shown.high - shown.low)
}

expect around(990, 500) == Range { low: 500, high: 1000 } and around(300, 5000) == whole
expect percent(0.25, Range { low: 200, high: 401 }).round() == 25.0
expect percent(0.5, Range { low: 500, high: 500 }) == 50.0

// The lemmas behind verdict.stet's claims.
part of verdict

proof fn damage_is_unknown(dump: Log, summary: Report, position: Size) {
  require position < dump.slots.size and dump.slots[position] is :damaged(_)
  require spans.covers(summary.stretches, dump.points.size)
  require every stretch in summary.stretches {
    spans.is_judged_fairly(stretch, dump.points, summary.limit)
  }

  claim dump.points.size > 0
  claim (every point in dump.points { point.slot is :damaged(_) })
    or any stretch in summary.stretches { stretch.state is :unknown(_) }

  index = dump.points.find_where(point => point.position == position) else return
  if dump.points.size > 1 {
    some_span_holds(summary.stretches, dump.points.size, max(index - 1, 0))
  }
}

proof fn some_span_holds(parts: [spans.Span], point_count: Int, index: Int) {
  require spans.covers(parts, point_count) and 0 <= index < point_count - 1
  claim any part in parts { part.from <= index < part.to }
}

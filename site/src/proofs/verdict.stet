// The lemmas behind verdict.stet's claims.
part of verdict

proof fn damage_is_unknown(dump: Log, timeline: Timeline, position: Size) {
  require position < dump.slots.size and dump.slots[position] is :damaged(_)
  require spans.covers(timeline.stretches, dump.points.size)
  require every stretch in timeline.stretches {
    spans.is_judged_fairly(stretch, dump.points, timeline.limit)
  }

  claim dump.points.size > 0
  claim (every point in dump.points { point.slot is :damaged(_) })
    or any stretch in timeline.stretches { stretch.state is :unknown(_) }

  index = dump.points.find_where(point => point.position == position) else return
  if dump.points.size > 1 {
    some_span_holds(timeline.stretches, dump.points.size, max(index - 1, 0))
  }
}

proof fn some_span_holds(parts: [spans.Span], point_count: Int, index: Int) {
  require spans.covers(parts, point_count) and 0 <= index < point_count - 1
  claim any part in parts { part.from <= index < part.to }
}

// What happens to `is_made_of` when build takes one more span.
part of timeline

proof fn earlier_stretch_is_kept(stretch: Span, parts: [Span], span: Span) {
  require is_made_of(stretch, parts) and stretch.to <= span.from
  claim is_made_of(stretch, parts + [span])
}

proof fn last_stretch_grows(last: Span, joined: Span, parts: [Span], span: Span) {
  require is_made_of(last, parts) and every part in parts { part.from < span.from }
  require last.from < last.to and last.to == span.from and span.from < span.to
  require joined.from == last.from and joined.to == span.to
  require joined.state == last.state and last.state == span.state
  require joined.minutes == last.minutes + span.minutes and joined.gaps == last.gaps + span.gaps
  claim is_made_of(joined, parts + [span])

  filter_same(
    parts,
    part => last.from <= part.from < last.to,
    part => joined.from <= part.from < joined.to,
  )
}

proof fn new_stretch_begins(parts: [Span], span: Span) {
  require span.from < span.to and every part in parts { part.from < span.from }
  claim is_made_of(span, parts + [span])
}

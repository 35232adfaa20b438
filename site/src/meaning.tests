import ./helpers { broken, intact, points_of }

test "a point with no temperature gives its own reason" {
  points = points_of([
    intact(1, 0, :change(0)),
    broken,
    intact(3, 10, :full(-200)),
    intact(5, 15, :change(0)),
    intact(6, 20, :restart(false)),
  ])

  expect [0, 1, 3, 4].map(index => Text(working(points, index).cut('.').0)) == [
    "The full reading that this builds on is no longer in the memory",
    "A damaged record has broken the chain of changes",
    "The counter skips, so a change may be missing",
    "The logger has restarted",
  ]
}

test "each kind of damage is explained" {
  (damage, size, expected) = each(
    (Damage.unknown_kind, 8, "No kind of record begins with this digit."),
    (:impossible_value, 8, "The check matches, but the logger never writes this value."),
    (:cut_short, 5, "The dump stops after 5 of this record’s eight bytes."),
    (:shared_counter, 8, "Another record has the same counter, so neither can be placed."),
  )

  expect fields(:damaged(damage), List.filled(size, u8(0))).map(field => field.meaning)
    == [expected]
}

test "a door's byte says which way it moved" {
  (is_open, digits, meaning) = each((true, "01", "Opened"), (false, "00", "Closed"))
  found = Record { counter: 0, clock: 0, event: :door(0, is_open) }
  expect fields(:intact(found), record.encode(found))[4]
    == Field { part: :value, label: "Door", digits, meaning }
}

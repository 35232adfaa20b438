// What each byte of a slot means, and why a point has the temperature that it has.
import ./hex
import ./readings { Loss, Point }
import ./record { Damage, Event, Record, Slot }
import ./words { degrees }

pub type Part = kind | counter | clock | value | check | untrusted

// Some of a slot's hex digits, and what they say.
pub data Field { part: Part, label: Text, digits: Text, meaning: Text }

// The fields' digits, joined together, are all of the slot's.
pub fn fields(slot: Slot, bytes: [u8]) -> List<Field> {
  digits = bytes.map(hex.byte_text).join("")
  match slot {
    :intact(found) => record_fields(found, digits)
    :erased => [Field { part: :untrusted, label: "Erased", digits, meaning: "Blank memory" }]
    :damaged(damage) => [
      Field {
        part: :untrusted,
        label: "Not used",
        digits,
        meaning: describe_damage(damage, bytes),
      },
    ]
  }
}

fn record_fields(found: Record, digits: Str) -> List<Field> {
  var all: List<Field> = [
    Field { part: :kind, label: "Kind", digits: digits[..1], meaning: kind_name(found.event) },
    Field { part: :counter, label: "Counter", digits: digits[1..4], meaning: "{found.counter}" },
    Field {
      part: :clock,
      label: "Clock",
      digits: digits[4..10],
      meaning: words.moment(found.clock),
    },
  ]

  (high, low) = (digits[10..12], digits[12..14])
  all.append(match found.event {
    :full(temperature) => [value("Reading", high + low, degrees(temperature))]
    :change(amount) => [
      value("Change", high, words.change(amount)),
      value("Spare", low, "Always zero"),
    ]
    :door(amount, is_open) => [
      value("Change", high, words.change(amount)),
      value("Door", low, if is_open { "Opened" } else { "Closed" }),
    ]
    :restart(is_clock_lost) => [
      value("Spare", high, "Always zero"),
      value(
        "Battery",
        low,
        if is_clock_lost { "Flat, so the clock was lost" } else { "Kept the clock" },
      ),
    ]
  })

  all.push(Field { part: :check, label: "Check", digits: digits[14..], meaning: "Matches" })
  all
}

fn value(label: Str, digits: Str, meaning: Str) -> Field {
  Field { part: :value, label, digits, meaning }
}

table kind_name(event: Event) -> Str {
  :full(_)    => "Full reading"
  :change(_)  => "Small change"
  :door(_, _) => "Door event"
  :restart(_) => "Restart"
}

fn describe_damage(damage: Damage, bytes: [u8]) -> Text {
  match damage {
    :failed_check => "The check is {hex.byte_text(bytes[7])}, but the other seven bytes give {hex.byte_text(record.checksum(bytes[..7]))}."
    :unknown_kind => "No kind of record begins with this digit."
    :impossible_value => "The check matches, but the logger never writes this value."
    :cut_short => "The dump stops after {bytes.size} of this record’s eight bytes."
    :shared_counter => "Another record has the same counter, so neither can be placed."
    :blanked => "This slot is blank, but the logger has written past it, so a record was lost."
    :stale(expected) => "This record is left from an earlier lap: counter {expected} belonged here."
  }
}

pub fn title(slot: Slot) -> Text {
  match slot {
    :erased => "Erased"
    :damaged(_) => "Damaged"
    :intact(found) => match found.event {
      :door(_, true) => "Door opened"
      :door(_, false) => "Door closed"
      :restart(true) => "Restart, clock lost"
      else => kind_name(found.event)
    }
  }
}

// The working behind a point's temperature, or the reason that it has none.
pub fn working(points: [Point], index: Size) -> Text {
  match points[index].reading {
    :lost(loss) => "{describe_loss(loss)} No temperature is given until the next full reading."
    :known(_, base) if base == index => "A full reading depends on no other record."
    :known(temperature, base) => {
      start = points[base].temperature() else panic("a base is a full reading")
      changes = (index - base).with_noun("change", "changes")
      "{degrees(start)} at the last full reading, and {words.change(temperature - start)} from {changes} since."
    }
  }
}

table describe_loss(loss: Loss) -> Str {
  :no_start        => "The full reading that this builds on is no longer in the memory."
  :damage          => "A damaged record has broken the chain of changes."
  :missing_records => "The counter skips, so a change may be missing."
  :restart         => "The logger has restarted."
}

// The full reading that a temperature comes from, or else the one that ends its absence.
pub fn related_full_reading(points: [Point], index: Size) -> Size? {
  match points[index].reading {
    :known(_, base) => if base == index { none } else { base }
    :lost(_) => index + try points[index..].find_where(point => point.temperature() is not none)
  }
}

test "every digit of a slot is in exactly one field" (found: Record, noise: [u8; 8]) {
  for bytes in [record.encode(found), noise[..].list(), noise[..5].list()] {
    digits = fields(record.decode(bytes), bytes).map(field => field.digits).join("")
    expect digits == bytes.map(hex.byte_text).join("")
  }
}

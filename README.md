# Freezer Logger Dump Reader

A freezer's display has died, and all that's left is a hex dump from its logger. Paste it into this
page to see how long the room was above a limit, whether that's within an allowance, which stretches
can't be known, and what each byte means. The logger is invented. The page has no server and saves
nothing.

## Try it

The page is written in Stet, and has only been tried in Chromium. Run `stet run --watch`, open
http://127.0.0.1:8080, and paste this dump anywhere on the page:

    A000385590FF3800 A001385595FF38E9 A00238559AFF9CA0 A00338559FFF9C49
    A0043855A4FF9C9B A0053855A9FF9C23 A0063855AEFF9C4E A0073855B3FF9C54
    A0083855B8FF9C28 A0093855BDFF9CC1 A00A3855C2FF38EF A00B3855C7FF3806

It holds twelve readings, five minutes apart, and the middle eight are warm. The page answers:

> **Above −18.0 °C for 45 min**
>
> Every minute from the oldest record to the newest is accounted for.
>
> The last readable record is from 7 Jan 2027, 20:55, by the logger’s clock. Anything later is
> unknown, and may have been cut off the dump.
>
> **Over the allowance of 30 min: above −18.0 °C for at least 35 min in a row.**

The first line is the *headline*, and the last is the *decision*. The headline counts the minutes in
which the limit was crossed, and the decision only those that were surely warm. Set the limit and
the allowance to your own, and click any point on the chart to see the bytes that it came from.

Before you keep or throw away stock on the page's word, read
[When an answer can mislead](#when-an-answer-can-mislead).

## What is proved

These are proved for every dump and every setting. They go by what the records show, and the terms
are defined under [The rules](#the-rules).

- **Each record is read from its own eight bytes,** as the format says. One wrong byte always makes
  a slot damaged. Slots are set aside just as the rules say, and no record of a sound memory is ever
  called stale.
- **Order follows the counter,** across its rollover and whatever the clock says. No written slot is
  dropped or repeated, and damage stays after the record that it follows in the ring. Bytes are
  refused as a dump only if there are none or too many, or their counters have no order.
- **After a damaged record, no temperature is given until the next full reading.** Every temperature
  is the sum of a full reading and an unbroken run of changes, and every such sum is given.
- **Unknown time is never counted as cold.** Time is called cold, warm or unknown just as the rules
  say, with the lengths and causes that they give. The stretches cover the log with no hole or
  overlap, and add up to the totals.
- **The all-clear, "At or below", is given just when** the log lasts a minute or more and all of it
  is cold, and is for its whole length. The headline begins with "Above" just when a reading is
  above the limit, and gives the warm total if there is one. Any damage or unknown stretch brings a
  warning, and the last readable record's time is given whenever there is one.
- **The tables leave nothing out.** Each warm or unknown stretch, each spell that counts and each
  record has a row, in order, with its lengths or its temperature and a link to its bytes. Every
  reading above the limit is in a warm row.
- **Every warm or unknown minute that's judged is in exactly one spell,** and no cold minute is in
  any. The spells' ends and lengths, and the decision, are as the rules say.
- **The decision is never "Within" if the room could have been warm for longer than the allowance.**
  Each judged moment is then known cold, or lies between two cold readings that are no more than the
  allowance apart, with no gap between them. With a time for the stock, this covers only the judged
  time from where the records first pass that time.
- **A stopped clock is never counted as cold, or as no time.** If it's judged, the decision is
  "Over" or "Possibly over". With a time for the stock, this covers a stop at that very minute, or
  after the records first pass it.
- **"Over" rests only on an unbroken run of warm readings** that's longer than the allowance. Any
  such run gets "Over", unless it ended before any record showed a time later than the stock's.
- **Only spells that ended by the time the stock came in are left out,** and the others don't
  change. If the clock never goes back, can't have been lost and doesn't stop at the stock's minute,
  a spell's end time alone decides. For any clock, a spell counts if a record up to its end is later
  than the stock's time, or while the clock is in doubt. A time before the first judged record
  doesn't change the decision, and the note says just what the rules give.

The proofs begin once the text has become bytes, and end where a view is handed its values. They
don't rule out a crash. Indexes, sums and a few `panic`s are checked as the page runs, and a check
that fails stops that step or blanks that view.

## What is only tested

- **Reading text and files is tested,** with generated output of each tool. That also gets lost line
  breaks and typos, which must never drop a byte. All that's proved is that text gives no more bytes
  than a logger holds.
- **Pasting is tested** with a real Ctrl+V, wherever the focus can be. For a pasted file, the test
  can only send the event.
- **Wording is tested.** That takes in how temperatures, times, lengths and addresses are written,
  how the settings are read, the explanation of each byte, and the text report. The claims share the
  code that writes temperatures, times and lengths, so they can't check it.
- **The smaller choices are tested:** the order within a run of damaged slots, where damage goes if
  no record leads up to it, which point a row links to, and the rest of each row.
- **The views are tested,** including that they get the open dump and the chosen settings. The tests
  read back the figures, colors, lists, chart, ring and report for two dumps that were worked out by
  hand, and check that the stock's time changes nothing else.
- **The answers are tested against a simulated room,** whose logger has power cuts and clock
  changes, and whose memory gets seven kinds of damage. It has at most 40 slots, none gets more than
  one wrong byte, and a stale one is only a lap behind. Nobody sets its clock when "Over" and
  "Within" are checked. One stuck slot is also tried in memories of any size, up to 256 laps behind.
- **"What if it were damaged?" and "Copy hex" are tested.** That added damage leaves an order, and
  adds no known time, is also checked each time that it's used.

## When an answer can mislead

The page only knows what the dump shows. Always check the time of the last readable record. If the
clock went back or was lost, don't rely on "Stock came in" alone, and read the table "Warm or
unknown" too.

### It can be too reassuring

Records can be missing or wrong without a sign:

- A dump that's cut between two slots, or is blank from some slot to its end, looks like a smaller
  memory. It can get the all-clear, though the missing records were warm.
- Damage to several bytes of a record passes the check about once in 256 times, and can then make a
  warm hour read as cold.
- In 2,048 slots, a slot that stays stuck is believed every other week, and can make a warm hour
  read as cold. That happens in a memory of any size when the slot's counter comes round to within a
  lap of the right one.
- A stuck slot is also believed if it's beside a damaged or stuck one, or where the newest or the
  oldest record belongs. Its old reading can then be shown as the newest, or get the dump refused.
  If it took the place of a warm newest reading, the log can get the all-clear.
- A good record is set aside as stale if it's between two slots that stuck on the same lap, or if
  it's the newest and the slot before it is a lap behind. That time is unknown, so the headline can
  begin "No reading above", though the reading was warm.
- Time between two cold readings up to five minutes apart is known cold, even if the allowance is
  shorter than that.

The clock can be wrong without a sign, and a spell that's too long can then be "Within":

- A clock change isn't seen if it leaves two records within five minutes for each step of the
  counter. So a run of damaged records can hide a large one.
- Nor is one seen during a power cut, if the restart's time is no earlier than the record before it.
  The cut is then timed wrongly.
- A stopped clock is missed if a door event or a restart comes between each two readings, or if it
  stops and goes on again between readings. A clock that runs slow is believed.
- Damage can hide a restart that lost the clock, if a second power cut happens to bring the clock
  back to where it would have been. In practice, the clock has to have been lost before.

The stock may have come in sooner than the page assumes, and no proof covers the time in between:

- Once a clock in doubt is set forward, the spells before that are left out, though the stock may
  have come in during the power cut. Any jump ahead that makes a gap will do, even to a wrong time,
  or over a long power cut whose restart is damaged.
- If the clock went back or was lost before the oldest intact record, or changed in a way that isn't
  seen, spells are left out by their end times.
- If the clock went back or stopped in the opening stretch that isn't judged, "Within" can name time
  from that stretch, and the note doesn't say so.
- If the first judged record is damaged, the note doesn't warn that the stock came in before the log
  begins.
- A clock that has stopped falls behind. If the stock's time is taken from another clock, a spell
  during the stop can be left out.
- A room that's still warm at the newest record gets "too few records to judge" if the stock came in
  then or later, though a minute earlier it may be "Over".

### It can be too alarming

- One wrong bit in unused memory can get a cold log "Possibly over". That slot counts as a damaged
  record, and can be shown as the oldest.
- A warm stretch can be up to five minutes too long at each end.
- After a lost clock, a stock's time by that clock may leave nothing out, so good stock could be
  held. On "The door left ajar", 2020-01-01 01:00 still gets "Over" for the evening before.
- An address with no colon is only recognized at the start of a line, with single bytes after it.
  Anywhere else, as in `0008 A001385595FF38E9`, it's read as more bytes. The dump then opens with
  damage that nothing explains, which can also turn "Over" into "Possibly over".

## Using the page

- **Paste a dump** anywhere, or drop a file on the page. It reads plain hex, raw bytes, and the
  output of `xxd`, `hexdump -C` or `od -Ax -tx1`. A text file can be in UTF-8, UTF-16 or Latin-1. A
  text field keeps text that's pasted into it, a picture that's pasted along with text is ignored,
  and a paste closes "How it's read".
- **Text that's refused** waits in the dialog, with the reason and any mistake marked. So does
  anything with no intact record, so that a stray paste doesn't replace the open dump. A new paste
  replaces text that was waiting in the closed dialog, and that can't be undone.
- **Tab doesn't leave the dialog's text,** so its buttons need a pointer. Pasting onto the page
  works by keyboard.
- **Try an example.** There are four, and **Back to your dump** returns to the last that you opened.
- **Set the limit,** from −60 to 60 °C, and the **allowed minutes in a row,** a whole number from 1
  to 1440. They start at −18 °C and 30, and opening another dump keeps both.
- **Say when the stock came in,** if you like. It takes a real date and time from 2020 to 2050 by
  the logger's clock, written as 2027-01-07 21:05. Emptying the field clears it, and so does opening
  another dump, but trying out damage doesn't. In all three fields, text that can't be used gets a
  hint, and leaves the last good value in force.
- **Click a point,** a stretch, a slot in the ring or a line of the dump to see its bytes and how
  its temperature was worked out. The arrow keys move along the chart and through the dump.
- **What if it were damaged?** flips a bit in the selected record, to show what depends on it.
  Beside a stale record, that gets the stale one believed. If the counters would then have no order,
  or unknown time would become known, it changes nothing, and says why.
- **Copy hex** gives the dump as it was opened. It leaves out any damage that you added, and says so.
- **Copy report** and **Save report** give the findings as plain text.

## The format

The memory is a ring of up to 2,048 slots of eight bytes, and a blank slot is all `FF`. The logger
fills it from address zero, and never erases ahead of itself. It writes a record at least every five
minutes, and a full reading about once an hour. Memories come in different sizes, and the page takes
any of them.

| Hex digits | Field | Meaning |
|-|-|-|
| 1 | Kind | `A`, `B`, `C` or `D` |
| 3 | Counter | Goes up by one for each record, and rolls over from 4095 to 0 |
| 6 | Clock | Minutes since the start of 2020 |
| 4 | Value | `A`, a full reading: signed tenths of a degree, from −60 to 60 °C |
| | | `C`, a small change: a signed byte of tenths, and `00` |
| | | `D`, a door event: a signed byte of tenths, and `01` for opened or `00` for closed |
| | | `B`, a restart: `00`, and `01` if the clock was lost or `00` if it was kept |
| 2 | Check | CRC-8 of the other seven bytes, with polynomial 0x07 and starting from 0 |

## The rules

### Text

A line ends with a line feed, a carriage return or both, and one that begins with `#` is skipped.
Text beside the bytes is skipped only if it's plainly their text column. That has no more than a
character for each byte, and more than half of the bytes match it, so a few can be changed by hand.
They all have to match in a short row of `xxd`. Any other text gets the dump refused.

### Records and their order

A slot that's neither blank nor a record in the format is damaged. These count as damaged too:

- **Two records with the same counter** are both set aside.
- **A blank slot that the logger has written past** is a lost record. That's so if a slot at a
  higher address has two or more bytes that aren't `FF`, as every record does.
- **A stale record** is one that a stuck slot has kept from an earlier lap. The intact records on
  both sides of it leave room for exactly one counter, and its own is a lap or more from that one,
  counting the shorter way round. A lap is the number of slots in the dump. A neighbor with a shared
  counter isn't intact, but one that's stale itself still counts.

The counter gives the order, so a dump is refused if its intact records' counters span more than
2,048 values. Damage comes after the record before it in the ring, so damage between the newest and
the oldest record is shown as the newest.

A temperature is a full reading plus the changes since, even if that comes to beyond ±60 °C. After a
damaged or missing record, or a restart, there's none until the next full reading.

### Time

Times are shown as the logger's clock had them, even after it has gone back to 2020. The clock also
measures the time from one intact record to the next, and a power cut is timed if the clock was
kept. But there's a *gap* of unknown length for damage at either end of the log, and wherever the
clock does one of these:

- **It goes back.**
- **It's set forward,** by more than five minutes for each step of the counter, unless the very next
  record is a restart.
- **It's lost,** or is so near zero that a damaged or missing record could have been the restart
  that lost it.
- **It stops.** The logger never writes two readings in one minute, so the clock has stopped if two
  full readings or small changes have the same time, with no intact record between them. Their
  temperatures aren't affected. The cause is given as "clock stopped", and marked on the chart,
  unless the time is unknown anyway. A door event or a restart may share its minute with any record.

A reading is cold if it's at or below the limit, and warm if it's above. The time from one record to
the next is known if both have a temperature, and there's no gap or missing record between them.
It's then cold if both are cold, and otherwise warm. All other time is unknown.

The table "Warm or unknown" lists each stretch that isn't cold. A warm reading that's in no warm
stretch has a row of its own. That follows the unknown stretch that holds it or leads up to it, or
comes first if it's the oldest record.

### Spells and the decision

The whole log is judged, unless it opens with a stretch of "no earlier full reading" that ends at a
full reading. Judging then starts there.

A *spell* runs from one cold reading to the next, unless the time between them is known cold. One
also begins at the first judged record, and ends at the newest, if that isn't a cold reading.
Damaged records count as records. A spell has two lengths:

- **At least** is its longest run of warm readings with no unknown time between them, from the first
  to the last.
- **At most** is all of its warm and unknown minutes. There's no upper bound if it holds a gap, or
  either end isn't a cold reading.

A spell is "Over" if its at-least exceeds the allowance. Otherwise it's "Possibly over" if its
at-most exceeds the allowance or has no bound, and otherwise it's "Within". The decision is the
first of these that applies:

1. It's "Over", with the greatest at-least, if any spell is over.
2. It's "Possibly over", with their count, if any spells are.
3. There are too few records to judge, if less than a minute is judged.
4. It's "Within", with the period that's judged.

The table "Spells" and the end of the report list each spell. Its link selects its warmest reading
above the limit, the oldest on a tie. Failing that, it selects its first record with no temperature,
or else its last record. The chart has a filled bracket above each spell that's over, and a hollow
one above each that's possibly over.

### When the stock came in

With that time set, each spell that ends at or before it is left out of the decision, the table
"Spells", the chart's brackets and the report's list, and the rest are numbered from 1. A spell that
was under way counts whole. The period that's judged runs from that time to the newest record, and a
note under the decision counts the spells that were left out. Nothing else on the page changes.

If the time is before the first judged record, the decision is as it is with no time, and the note
gives that record's time instead. If that record is damaged, it has no time, so spells are left out
and counted as usual.

An end time alone can't show that a spell came before the stock. So a spell still counts if a record
before its end is later than the stock's time, and in these five cases:

1. **It ends on a damaged record,** and so has no end time.
2. **The clock went back or was lost before it ended, and may have shown the stock's time first.**
   The stock is taken to have come in at the first chance. The clock may have run on unseen for five
   minutes for each step of the counter.
3. **The clock stopped at the stock's very minute,** before the spell ended.
4. **The clock is in doubt.** After any restart that lost the clock, or once the clock has gone back
   across a restart or a damaged or missing record, no later spell is left out until the clock is
   set forward, to no later than the stock's time. The spells before that can then be left out too.
5. **The clock was lost, or may have been, and is still behind.** No record from the spell's end up
   to the stock's time shows that it got back to where it was. So the last spell of "The door left
   ajar", which ends on 1 Jan 2020, always counts.

## The code

    stet prove          # proves the claims
    stet test --scripts # runs the tests, which need Chromium and Node
    stet release        # writes the site to site/dist

The code is in site/src. The rules are in files with no vars or views, each with its own claims, and
their longer lemmas are in site/src/proofs.

| To get | Start from |
|-|-|
| Bytes, from text or a file | intake, hex, text_column |
| A `Log` of points in order, from bytes | log, record, order, readings |
| A `Timeline` and the headline, from a log and the limit | timeline, spans, clock_move, verdict |
| An `Assessment` and the decision, from a log and all three settings | assessment, spells, stock, decision |
| The tables' rows and the text report | listing, spell_listing, report |

session.stet holds the open dump, the settings, and their timeline and assessment. The files that
end in `_view` draw them. A spec function or a slow model is kept apart from the code that it
checks, however alike they look.

A module's tests are beside it. They build dumps with dump_helpers.tests, and generate logs with
step_helpers.tests. room_helpers.tests is the simulated room, harm_helpers.tests damages its memory,
and page_helpers.tests drives the page. limits.tests shows some of the answers that can mislead.

The page uses Stet's look, icons, data table, code field, dialog, tabs, toasts, range slider and
uploads. It leaves out these parts:

- extra/zoomable scales a whole picture, but the chart zooms only in time and redraws its axis.
- extra/data_table and extra/code_view don't draw the list of bytes, which is a list box whose
  lines are selected and whose digits are colored by field.
- widgets/tooltips attaches to an element, but the chart's readout follows the nearest point.
- widgets/shortcuts is for keys that work on the whole page, and here they belong to a control.

# Freezer Logger Dump Reader

A freezer's display has died, and all that's left is a hex dump from its logger. Paste it into this
page to see how long the room was above a limit, whether that's within an allowance, which stretches
can't be known, and what each byte means. The logger is invented. The page has no server and saves
nothing.

It's written in Stet, whose pages are experimental. It has only been tried in Chromium.

    stet run --watch    # serves it at http://127.0.0.1:8080
    stet prove          # proves the claims
    stet test --scripts # runs the tests, which need Chromium
    stet release        # writes the site to site/dist

## Using it

- **Paste a dump** anywhere on the page, or drop a file on it. A text field keeps text that's pasted
  into it, and a paste closes "How it's read". The page reads plain hex, the output of `xxd`,
  `hexdump -C` or `od -Ax -tx1`, and raw bytes. A text file can be in UTF-8, UTF-16 or Latin-1.
  Text that's refused waits in the dialog, with the reason. So does anything with no intact record
  in it, so that a stray paste or file doesn't replace the open dump.
- **A mistake in the text** gets it refused, and is marked. Text beside the bytes is skipped only if
  it's plainly their text column. That has no more than a character for each byte, and more than
  half of the bytes match it, so a few can be changed by hand. They all have to match in a short
  row of `xxd`. A line that begins with `#` is a comment, and is skipped whatever it holds. A line
  ends with a line feed, a carriage return or both.
- **Try an example.** There are four, and **Copy hex** gives you one to edit and paste back.
  **Back to your dump** returns to the last one that you opened.
- **Set the limit,** which starts at −18 °C, and the **allowed minutes in a row,** a whole number
  from 1 to 1440 that starts at 30. Anything else gets a hint, and leaves the last good value in
  force. Opening another dump keeps both.
- **Say when the stock came in,** if you like, to leave out the spells before that. It takes a real
  date and time from 2020 to 2050 by the logger's clock, written as 2027-01-07 21:05. Anything else
  gets a hint, and leaves the last good value in force. Emptying the field clears it, and so does
  opening another dump, but trying out damage doesn't.
- **Click a point,** a stretch, a slot in the ring or a line of the dump to see its bytes and how
  its temperature was worked out. The arrow keys move along the chart and through the dump.
- **What if it were damaged?** flips a bit in the selected record, to show what depends on it.
  Beside a stale record, that gets the stale one believed. If the counters would then have no order,
  or unknown time would become known, it changes nothing, and says why.
- **Copy hex** gives the dump as it was opened. It leaves out any damage that you added, and says so.
- **Copy report** and **Save report** give the findings as plain text.

## The format

The memory is a ring of up to 2,048 slots of eight bytes, and a blank slot is all `FF`. The logger
fills it from address zero, and never erases ahead of itself. It writes a record at least every five
minutes, and a full reading about once an hour. Memories come in different sizes, and the page takes
any of them.

| Hex digits | Field | Meaning |
|-|-|-|
| 1 | Kind | `A`, `B`, `C` or `D` |
| 3 | Counter | Goes up by one for each record, and rolls over from 4095 to 0 |
| 6 | Clock | Minutes since the start of 2020 |
| 4 | Value | `A`, a full reading: signed tenths of a degree, from −60 to 60 °C |
| | | `C`, a small change: a signed byte of tenths, and `00` |
| | | `D`, a door event: a signed byte of tenths, and `01` for opened or `00` for closed |
| | | `B`, a restart: `00`, and `01` if the clock was lost or `00` if it was kept |
| 2 | Check | CRC-8 of the other seven bytes, with polynomial 0x07 and starting from 0 |

The logger never writes two readings in one minute. So if two records in a row have the same clock,
and each is a full reading or a small change, the clock has stopped, and the time between them is a
gap of unknown length. Their temperatures stay known. The cause is given as "clock stopped", and
marked on the chart, unless the time is unknown anyway. It's still a gap if damaged or missing
records lie between the two. A door event or a restart may share its minute with another record.

## Spells and the allowance

Unless it's told when the stock came in, the page judges the whole log against the allowance, with
one exception. If the log opens with a stretch of "no earlier full reading" that ends at a full
reading, judging starts there.

A cold reading is a known temperature at or below the limit. A spell runs from one cold reading to
the next, unless the time between them is known cold. One also begins at the first judged record,
and ends at the newest, if that isn't a cold reading. Damaged records count as records.

- **At least** is its longest run of readings above the limit with no unknown time between them,
  from the first to the last.
- **At most** is all of its warm and unknown minutes. There's no upper bound if it holds a gap of
  unknown length, or either end isn't a cold reading.

A spell is "Over" if its at-least exceeds the allowance. Otherwise it's "Possibly over" if its
at-most exceeds the allowance or has no bound, and otherwise it's "Within". The decision, in the
summary and the report, is the first of these that applies:

1. Over, with the greatest at-least, if any spell is over.
2. Possibly over, with their count, if any spells are.
3. Too few records to judge, if less than a minute is judged.
4. Within, with the period that's judged.

The table "Spells" and the end of the report list each spell. Its link selects its warmest reading
above the limit, the oldest on a tie. Failing that, it selects its first record with no temperature,
or else its last record. The chart has a filled bracket above each spell that's over, and a hollow
one above each that's possibly over.

## When the stock came in

With that time set, each spell that ends at or before it is left out of the decision, the table
"Spells", the chart's brackets and the report's list, and the rest are numbered from 1. A spell that
was under way counts whole. "Within" names the period from that time to the newest record, and if
that's less than a minute, there are too few records to judge. A note under the decision counts the
spells that were left out. The headline, warnings, totals and other tables don't change.

If the time is before the first judged record, nothing is left out, and the note gives that record's
time. If that record is damaged, it has no time, so the note counts the spells as usual.

A spell's end time alone can't show that it came before the stock, and "Within" must never cover
time that could have been too warm. So a spell still counts, whatever its end time, in these cases:

- **The clock went back, and may have shown the stock's time before it did.** The stock is taken to
  have come in at the first chance. Before it went back, the clock may have run on unseen for five
  minutes for each step of the counter.
- **The clock is in doubt.** After any restart that lost the clock, or once the clock has gone back
  across a restart or a damaged or missing record, no later spell is left out until the clock is set
  forward, to no later than the stock's time. "Set forward" means a jump ahead that makes a gap of
  unknown length. The spells before that jump can then be left out too.
- **The clock was lost,** or may have been, before the spell ended, and no record from its end up to
  the stock's time shows that the clock got back to where it was. So the last spell of "The door
  left ajar", which ends on 1 Jan 2020, always counts.
- **The clock stopped at the stock's very minute,** before the spell ended.
- **It ends on a damaged record,** and so has no end time.

A spell that's still warm at the newest record ends there. It's left out if the stock came in then
or later, and there are then too few records to judge.

## The rules

These are proved for every dump and every limit, from its bytes to the words of the verdict (the
headline and the lines under it) and the decision. They all go by what the records show. So damage
that passes the check, or a change of the clock that the records hide, can still give a false
all-clear or "Within". "Where the brief was silent" has those cases.

- **Each point comes from the eight bytes at its address,** read as the table above says. A slot is
  left out as blank only if it's all `FF`. One wrong byte in a record or a blank slot always makes
  it damaged. A record that reads correctly is set aside as damaged just when another has its
  counter, or it's stale. (record.stet, order.stet, log.stet)
- **A blank slot that the logger has written past is a lost record,** and counts as damaged. The
  logger has written past it if a slot at a higher address has two or more bytes that aren't `FF`,
  as every record does. (record.stet, order.stet, log.stet)
- **A stale record counts as damaged.** It's one that a stuck slot has kept from an earlier lap. A
  record is called stale just when the intact records on both sides of it leave room for exactly one
  counter, and its own is a lap or more from that one, counting the shorter way round. A lap is the
  number of slots in the dump. A neighbor with a shared counter isn't intact, but one that's stale
  itself still counts. (order.stet, log.stet)
- **No record of a sound memory is set aside as stale,** whatever its size, and wherever it wraps or
  rolls over. (order.stet)
- **Order follows the counter,** across its rollover and whatever the clock says. No written slot is
  dropped or repeated. Damage that follows a record in the ring comes after that record and before
  every newer one. A dump is refused just when it's empty or too large, or its intact records'
  counters span more than 2,048 values. (log.stet, intake.stet)
- **After a damaged record, no temperature is given until the next full reading.** A temperature is
  given just when there's a full reading and then an unbroken run of changes, and it's their sum. So
  a missing record or a restart also breaks the run. (readings.stet, log.stet)
- **Unknown time is never counted as cold.** Time is cold just when it lies between two consecutive
  records, at most five minutes apart by a clock that hasn't stopped, whose temperatures are both
  known and at or below the limit. It's warm if it lies between two such records but either is
  above. Everything else is unknown, and has a cause that the records show. (spans.stet,
  timeline.stet)
- **Lengths come from the clock, where it can be believed.** Where it goes back, is lost, stops, or
  moves further than the records explain, there's a gap of unknown length. There's also one for
  damage at either end of the log, and where the clock is so near zero that a damaged or missing
  record could have been the restart that lost it. The stretches cover the log with no hole or
  overlap, and their minutes and gaps add up to the totals. (spans.stet, timeline.stet)
- **A stopped clock is never counted as cold, or as no time.** The time between two readings with
  the same clock, and no other intact record between them, is unknown and is a gap. If it's judged,
  the decision is "Over" or "Possibly over". With a time for the stock, that's proved for a stop at
  that very minute, or after the records first pass it. (spans.stet, decision.stet)
- **The all-clear, "At or below", is given just when** the log lasts a minute or more, and all of it
  is cold. It's then for the log's whole length. The headline begins with "Above" just when a
  reading is above the limit, and gives the warm total if there is one. Any damage or unknown
  stretch brings a warning under it. (verdict.stet)
- **The verdict says when the log stops,** just when the dump has an intact record. It gives the
  clock of the newest one, by the counter. (log.stet, verdict.stet)
- **The tables leave nothing out.** Each warm or unknown stretch has a row, in order, with its
  length and a link to a point in it. So does each record, with its temperature. (listing.stet)
- **Every reading above the limit is in a warm row of "Warm or unknown".** If it's in no warm
  stretch, it has a row of its own, which links to its bytes. That row follows the unknown stretch
  that holds it or leads up to it, or comes first if it's the oldest record. (listing.stet)
- **Every warm or unknown minute that's judged is in exactly one spell, and no cold minute is in
  any.** Where judging starts, each spell's ends and both of its lengths are as given above.
  (spells.stet)
- **The decision is never "Within" if the room could have been above the limit for longer than the
  allowance,** in a row, in the period that it names. What's proved is that each judged moment is
  known cold, or lies between two cold readings that are no more than the allowance apart, with no
  gap of unknown length between them. With a time for the stock, the proof covers only the judged
  time from where the records first pass that time. (decision.stet)
- **"Over" rests only on an unbroken run of warm readings, never on unknown time.** That run is
  longer than the allowance. Any such run gets "Over", unless it ended before any record showed a
  time later than the stock's. (decision.stet)
- **The decision is the first of the four that applies** to the spells that count, with its length,
  count or period. Each of those spells has a row, in order and numbered from 1, with its judgment,
  both lengths and a link to a point in it. (decision.stet, spell_listing.stet)
- **Only spells that ended by the time the stock came in are left out.** That's proved if the clock
  never goes back, can't have been lost, and doesn't stop at the stock's minute: a spell is then
  left out just when its end time is at or before the stock's. For any clock, it's proved that a
  spell counts if any record up to its end shows a later time than the stock's. (stock.stet)
- **No spell is left out while the clock is in doubt.** If one is left out that ends at or after a
  restart that lost the clock, or a place where it went back across a restart or a damaged or
  missing record, then the clock was later set forward, to no later than the stock's time.
  (stock.stet)
- **The stock's time changes no spell that counts,** and the note says how many were left out. With
  no time, none is. If the time is before the first judged record, the decision is as it is with no
  time, and the note gives that record's time. (stock.stet, decision.stet)

**If the clock went back or was lost, don't rely on "Stock came in" alone.** Read the table "Warm or
unknown" too. The stock may have come in sooner than the page assumes, and no proof covers the time
in between. These limits remain:

- Once the clock is set forward, the spells before that are left out, though the stock may have come
  in during the power cut. Any jump ahead that makes a gap will do, even to a wrong time, or over a
  long power cut whose restart is damaged.
- If the clock went back or was lost before the oldest intact record, nothing shows it, and spells
  are left out by their end times. Nor does it show if the clock went back in a power cut, and the
  restart's time is still no earlier than the record before it.
- If the clock went back or stopped in the opening stretch that isn't judged, "Within" can name time
  from that stretch, and the note doesn't say so. REVIEWS.md has such a dump, as bug 2.
- A clock that has stopped falls behind. If the stock's time is taken from another clock, a spell
  during the stop can be left out.

The first six rules are claims on the type `Log`, or on the functions that make one, so they hold
for whichever dump the page has open. The proofs begin once the text has become bytes, and end where
a view is handed its values. They don't rule out a crash: indexes, sums and a few `panic`s are
checked as the page runs, and a check that fails stops that step or blanks that view.

These are only tested:

- Reading the pasted text, with generated output of `xxd`, `hexdump -C` and `od`, and telling a text
  file from raw bytes. That output also gets lost line breaks and typos, which must never drop a
  byte. All that's proved is that text gives no more bytes than a logger holds.
- How a temperature, a date, a period or a length of time is written. The claims of the verdict,
  the decision and the note share `degrees`, `duration`, `moment` and `period` with the code, so
  tests check those.
- The order within a run of damaged slots, and where damage goes if no record leads up to it.
- The rest of each row of the tables, including a spell's warmest reading and which of its points
  the link selects. So are the text report, the marks on the chart, the explanation of each byte,
  and reading the allowance and the stock's time that are typed.
- That the views are handed the open dump and the chosen limit, allowance and stock's time, and all
  that they draw. The page tests read back the figures, colors, lists, chart, ring and report, and
  compare them with two dumps that were worked out by hand (page_helpers.tests).
- That there's no note without a time for the stock, and that the headline, warnings, totals and
  other tables don't depend on it. The functions that work those out are never given it.
- That the report matches what really happened in the room. A simulated logger has random power cuts
  and clock changes, though nobody sets its clock when "Over" and "Within" are checked against the
  room. Its memory then gets wrong bytes, and blanked, zeroed, stale, copied and swapped slots, and
  is cut short (log.tests). It has at most 40 slots, none gets more than one wrong byte, and a stale
  one is only a lap behind. One stuck slot is also tried in memories of any size, up to 256 laps
  behind.
- That "What if it were damaged?" leaves the records in order, and never adds to the known time.
  Both are also checked each time that it's used.
- That "Copy hex" gives the dump as it was opened.
- That a paste works wherever the focus is, that one that's refused waits in the dialog once, and
  that a picture that's pasted along with the text is ignored. test/paste.mjs presses a real Ctrl+V
  in Chromium. It can't put a file on the clipboard, so for a file it only sends the event.

## Where the brief was silent

- A reading that equals the limit is cold. The minutes in which the limit is crossed all count as
  warm, so a warm stretch can be up to five minutes too long at each end.
- Where the clock goes back, is lost, stops, or moves further than the records explain, the time is
  an unknown gap with no length. A power cut is timed if the clock was kept.
- Changes that add up to beyond ±60 °C are believed.
- Times are shown as the logger's clock had them, even after it has gone back to 2020.
- Damage between the newest and the oldest record could be either, and is shown as the newest.

Some things can't be seen in a dump. Damage to several bytes of a record passes the check about once
in 256 times, and can then make a warm hour look cold. A clock change that leaves two records within
five minutes for each step of the counter looks like no change. So does one during a power cut, if
the restart's time is no earlier than the record before it, and the cut is then timed wrongly. And
the page may not notice if the memory is blank from some slot to its end, or the dump was cut
between two slots, since memories come in different sizes. An all-clear is only for the time from
the oldest record that's left to the newest, so check the time of the last readable record, which is
under the verdict.

An address with no colon is only known for one at the start of a line, with single bytes after it.
Anywhere else, as in `od`'s output without its line breaks, it's read as more bytes, and the dump
opens with damage.

A stopped clock only shows where two readings in a row have the same minute. So it's missed if a
door event or a restart comes between each two, or if it stops and goes on again between readings.
A clock that runs slow is believed.

The decision has those limits too. Time between two cold readings up to five minutes apart is known
cold, even if the allowance is shorter than that. And damage can hide a restart that lost the clock,
if a second power cut then happens to bring the clock back to where it would have been. That takes
a cut about as long as the clock had run since the start of 2020, so in practice the clock has to
have been lost before. The spell then gets an upper bound that's too short.

The stock's time has to be by the logger's clock, and the page only knows of the times that the dump
shows. The clock may have shown that time earlier than the page can tell, in the cases that are
listed under "The rules".

The rule about stale records has limits. A stuck slot that it misses is read like any other, so it
can get the dump refused, or have its old reading shown as the newest. It misses one that's beside a
damaged or stuck slot, one where the newest or the oldest record belongs, and one whose counter has
come round to within a lap of the right one. It can also set aside a good record, and call it stale:
one between two slots that stuck on the same lap, or the newest, if the slot before it is one lap
behind. That time is then unknown, even if the reading was warm.

## The code

It's all in site/src. The bytes go through hex, record, order, readings, spans, timeline and verdict,
and from spans through spells, stock and decision. Those have no vars or views, and their longer
lemmas are in site/src/proofs. session.stet has the page's state, and the files that end in `_view`
draw it.

The page uses Stet's look, icons, data table, code field, dialog, tabs, toasts, range slider and
uploads. It leaves out these parts:

- extra/zoomable scales a whole picture, but the chart zooms only in time and redraws its axis.
- extra/data_table and extra/code_view don't draw the list of bytes, which is a list box whose
  lines are selected and whose digits are colored by field.
- widgets/tooltips attaches to an element, but the chart's readout follows the nearest point.
- widgets/shortcuts is for keys that work on the whole page, and here they belong to a control.

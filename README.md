# Freezer Logger Dump Reader

A freezer's display has died, and all that's left is a hex dump from its logger. Paste it into this
page to see how long the room was above a limit, which stretches can't be known, and what each byte
means. The logger is invented. The page has no server and saves nothing.

It's written in Stet, whose pages are experimental. It has only been tried in Chromium.

    stet run --watch    # serves it at http://127.0.0.1:8080
    stet prove          # proves the claims
    stet test           # runs the tests, which need Chromium
    stet release        # writes the site to site/dist

## Using it

- **Paste a dump** anywhere on the page, or drop a file on it. It reads plain hex, the output of
  `xxd` or `hexdump -C`, and raw bytes. There are four examples, and **Copy hex** gives you one to
  edit and paste back.
- **Set the limit,** which starts at −18 °C.
- **Click a point,** a stretch, a slot in the ring or a line of the dump to see its bytes and how
  its temperature was worked out. The arrow keys move along the chart and through the dump.
- **What if it were damaged?** flips a bit in the selected record, to show what depends on it.
- **Copy report** and **Save report** give the findings as plain text.

## The format

The memory is a ring of up to 2,048 slots of eight bytes, and a blank slot is all `FF`. The logger
writes a record at least every five minutes, and a full reading about once an hour.

| Hex digits | Field | Meaning |
|-|-|-|
| 1 | Kind | `A`, `B`, `C` or `D` |
| 3 | Counter | Goes up by one for each record, and rolls over from 4095 to 0 |
| 6 | Clock | Minutes since the start of 2020 |
| 4 | Value | `A`, a full reading: signed tenths of a degree, from −60 to 60 °C |
| | | `C`, a small change: a signed byte of tenths, and `00` |
| | | `D`, a door event: a signed byte of tenths, and `01` for opened or `00` for closed |
| | | `B`, a restart: `00`, and `01` if the clock was lost or `00` if it was kept |
| 2 | Check | CRC-8 of the other seven bytes, with polynomial 0x07 and starting from 0 |

## The rules

These are proved for every input, about the functions that work out the report:

- **Order follows the counter,** across its rollover and whatever the clock says. No written slot is
  dropped or repeated. A dump is refused for having no order only if its counters don't fit in half
  of their range. (order.stet)
- **After a damaged record, no temperature is given until the next full reading.** A temperature is
  given just when there's a full reading and then an unbroken run of changes, and it's their sum. So
  a missing record or a restart also breaks the run. (readings.stet)
- **Unknown time is never counted as cold.** Time is cold just when it lies between two consecutive
  records, at most five minutes apart, whose temperatures are both known and at or below the limit.
  If either is above, it's warm. Everything else is unknown. The stretches cover the log with no
  hole or overlap, and add up to the totals. (spans.stet, report.stet)
- **There's no all-clear** if any stretch is unknown, or any reading is above the limit.
  (verdict.stet)
- **Each point comes from the eight bytes at its address.** Every record reads back as it was
  written, and one that has a single wrong byte is never taken as intact. (log.stet, order.stet,
  record.stet)

These are only tested:

- A few one-line helpers that the claims share with the code, such as `leads` and `Event.amount`.
- Reading the pasted text, and treating two records with one counter as damaged.
- That one wrong byte can't turn a blank slot into a record. All 2,040 cases are tried.
- Where a damaged record goes in the sequence, since its own counter can't be believed.
- The cause and the length that are given for an unknown stretch.
- All that the page says and draws. The page tests read the figures, lists, chart and report back,
  and compare them with a dump that was worked out by hand (page_helpers.tests).
- The whole path from bytes to report, against a simulated logger with random power cuts, clock
  changes and damage (log.tests).

## Where the brief was silent

- A reading that equals the limit is cold. The minutes in which the limit is crossed all count as
  warm, so a warm stretch can be up to five minutes too long at each end.
- Where the clock goes back, is lost, or moves further than the records explain, the time is an
  unknown gap with no length. A power cut is timed if the clock was kept.
- Times are shown as the logger's clock had them, even after it has gone back to 2020.
- Damage between the newest and the oldest record could be either, and is shown as the newest.

Some things can't be seen in a dump. Damage to several bytes of a record passes the check about once
in 256 times. A clock change that leaves two records within five minutes looks like no change. And
nothing shows that records are missing from the very start or end of the log.

## The code

It's all in site/src. The bytes go through hex, record, order, readings, spans, report and verdict,
which have no vars or views. session.stet has the page's state, and the files that end in `_view`
draw it.

The page uses Stet's look, icons, data table, code field, dialog, tabs, toasts, range slider and
uploads. It leaves out these parts:

- extra/zoomable scales a whole picture, but the chart zooms only in time and redraws its axis.
- extra/data_table and extra/code_view don't draw the list of bytes, which is a list box whose
  lines are selected and whose digits are colored by field.
- widgets/tooltips attaches to an element, but the chart's readout follows the nearest point.
- widgets/shortcuts is for keys that work on the whole page, and here they belong to a control.

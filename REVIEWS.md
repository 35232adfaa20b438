# Reviews

## 9 Jan 2027, at d6aa7a7

I drove the built page in Chromium. About 2,300 generated dumps, with wrapping, rollover, damage,
power cuts and clock changes, each got three settings of the fields. The totals, decision, note,
spells and number of brackets all matched a separate model, though its rule for leaving spells out
followed the code's. I also tried the ticket's cases, odd text in "Stock came in", 25 ways of
printing a dump, raw, CRLF and UTF-16 files, a dump given twice, damaging and restoring, going back
from an example, a phone's width, and six 2,048-slot dumps, each of which opened in under 0.3 s.

### Bugs

All three need "Stock came in", and a clock that went back or was lost. The limit is −18.0 °C and
the allowance is 30. Each dump can be pasted as it stands.

**1. "Within" for a spell that's over, if the clock went back during a power cut.**

    A00036B0FAFF383A A00136B0FFFF38D3 A00236B104FF383E B00336B0E10000A3 A00436B0E1FF9CA5
    A00536B0E6FF9C9A A00636B0EBFF9C70 A00736B0F0FF9C17 A00836B0F5FF9C47 A00936B0FAFF9C29
    A00A36B0FFFF9C92 A00B36B104FF9C2D A00C36B109FF9C63 A00D36B10EFF3829 A00E36B113FF3861
    A00F36B118FF38A4 A01036B11DFF386A

The room is cold from 01:30 to 01:40, and then the power is off for 25 minutes, in which the clock
goes back from 02:00 to 01:00. The logger restarts at 01:05 with its clock kept, reads −10.0 °C
until 01:45, and is cold from 01:50. No record is damaged. Type `2026-10-25 01:50`.

- **Right:** "Over the allowance of 30 min: above −18.0 °C for at least 40 min in a row.", with 0
  left out. The dump shows the cut and the clock going back, so the clock may have shown 01:50
  before the warm readings. README.md and "How it’s read" both say that the first chance is then
  used. The same night with cold records in place of the cut does get "Over". README.md's "five
  minutes for each step of the counter" fits what the page did, but a power cut can last any time.
- **Seen:** "Within the allowance of 30 min, from 25 Oct 2026, 01:50 to 02:05.", and "Earlier spells
  left out: 1." The report lists no spell.

**2. "Within", with no note that time wasn't judged, if the clock went back in the opening changes.**

    C00036B0E10000EF C00136B0E60000D0 C00236B0EB00003A C00336B0F000005D C00436B0F5000042
    C00536B0FA00002C C00636B0FF000097 C00736B104000028 C00836B109000029 C00936B10E000016
    C00A36B11300005E A00B36B0DCFF3830 A00C36B0E1FF389F A00D36B0E6FF38A0 A00E36B0EBFF384A

The log opens with changes from 01:05 to 01:55, whose full reading has been overwritten. The clock
then goes back, and the room is cold from 01:00 to 01:15. Type `2026-10-25 01:10`.

- **Right:** anything but a plain "Within" from 01:10: either "Possibly over", or a note that the
  stock's first minutes aren't judged. The stock is taken to have come in at the first 01:10, and
  the next 45 minutes or more have no temperature. README.md said that "Within" was proved to cover
  "everything from where the records first pass that time, whatever the clock does afterward". With
  the overwritten reading put back as −10.0 °C, the same log gets "Over", for at least 55 min.
- **Seen:** "Within the allowance of 30 min, from 25 Oct 2026, 01:10 to 01:15.", and "Earlier spells
  left out: 0."

**3. A spell that's over is left out, if the restart that lost the clock is the oldest record.**

    B0000000000001FF A001000000FF9C08 A002000005FF9CB3 A00300000AFF9CDD A00400000FFF9CC2
    A005000014FF9CA5 A006000019FF9C4F A00700001EFF9C70 A008000023FF9C90 A009000028FF9C55
    A00A00002DFF389B

That's "Restart, clock lost", 40 minutes at −10.0 °C, and a cold reading. The clock is never set.
Type `2027-01-07 21:05`.

- **Right:** "Over the allowance of 30 min: above −18.0 °C for at least 40 min in a row.", with 0
  left out. "How it’s read" says that once the clock is lost, "no spell from then on is left out
  unless it was set again before the stock came in", and README.md agrees. With one cold record from
  2027 in front, the page does say "Over".
- **Seen:** "There are too few records to judge.", and "Earlier spells left out: 1." If the clock is
  set on 8 Jan, after the stock came in, it's "Possibly over", with the warm spell still left out.

### Gaps for the owner to decide

I saw each of these on the page, and each could hurt a user. README.md names them, the first only
since this review. The decision's two limits that the ticket accepts aren't repeated here.

1. **A power cut can hide a clock change.** A record at 00:55 and a restart at 01:15 count as 20
   minutes and get "Within", though the cut lasted 80 if the clock went back in it.
2. **So can damage.** Twelve damaged records between 01:00 and 01:05, over which the clock went back
   an hour, count as 5 unknown minutes and get "Within".
3. **Damage can hide the power cut of bug 1.** With one damaged record where the clock goes from
   00:10 back to 00:05, and stock at 00:50, a 40-minute warm spell is left out, and it's "Within".
4. **A dump that's cut between slots, or blank to its end, gets the all-clear.** Of 32 records with
   the last 12 warm, the first 20 get "At or below" and "Within". Only the last record's time warns.
   The same happens if the newest record's slot is stuck, and the reading that it lost was warm.
5. **Two wrong bytes can pass the check.** If the full reading `A000385590FF9C75` becomes
   `A000385590FF3800`, the warm hour that builds on it gets the all-clear.
6. **A stuck slot beside a damaged one is believed.** In 2,048 slots, that got the whole dump
   refused. In 256, a record from ten days before was given as the last readable one.
7. **A warm newest reading is set aside if the slot before it is a lap behind.** The headline then
   begins "No reading above −18.0 °C", though the decision is "Possibly over".
8. **A room that's still warm when the stock comes in gets "too few records",** if that's at or after
   the newest record. A minute earlier, it's "Over". The ticket asks for this.
9. **After a lost clock, a time by that clock leaves nothing out.** On "The door left ajar",
   `2020-01-01 01:00` still gets "Over" for the evening before, so good stock could be held.

## 9 Jan 2027, second review, at a048f44

I looked at how a dump gets in, and at the views that the first review didn't compare. I drove the
built page in Chromium with real key presses, clicks and the clipboard. I pasted with the focus in
a dozen places, dropped files on the page and its dialogs, and tried mangled dumps, odd limits and
allowances, the tables' filter and sort, Back, Reload, dark mode and "Save report". On 400 generated
dumps, the order, each record's temperature, bytes and clock, the ring, the chart's dots and axes,
clicks on the zoomed chart, and the report's links all matched what the simulated logger wrote.
With seven awkward 2,048-slot dumps, no click or key took over 0.3 s.

The numbers go on from the first review's, whose bugs are still open.

### Bugs

The limit is −18.0 °C and the allowance is 30.

**4. A paste that the page refuses lands in the dialog twice, with no message.**

    Freezer 2
    A000385590FF9C75 A001385595FF9C9C A00238559AFF9CA0 A00338559FFF9C49
    A0043855A4FF9C9B A0053855A9FF9C23 A0063855AEFF9C4E A0073855B3FF9C54

Load the page, and press Ctrl+V with that on the clipboard.

- **Right:** the dialog holds the text once, and says "Line 1: “Freezer” isn’t hex", as it does if
  the text is pasted into the dialog and read. With that line deleted, the dump gets "Over the
  allowance of 30 min: above −18.0 °C for at least 35 min in a row."
- **Seen:** the dialog shows no message, and a second copy is spliced in at the mistake, so that it
  begins "FreezerFreezer 2". Delete what isn't hex and choose "Read the dump", and it's "No
  temperature can be recovered" and "Every record is damaged". A mistyped digit, a lost line, blank
  memory and counters with no order were all doubled too.

**5. A paste is ignored just after an example is chosen, and the example's all-clear stays.**

Choose "A quiet night" from the list. Without clicking anything else, press Ctrl+V with the two hex
lines of bug 4 on the clipboard.

- **Right:** the dump opens, and it's "Over". README.md says to paste "anywhere on the page", and it
  works after a click on the headline.
- **Seen:** nothing happens. The page still says "At or below −18.0 °C for all 12 h" and "Within".
  Only the example's name and the dates show that this isn't the pasted dump.

**6. Records are dropped from the end of a line without a word, and the rest get the all-clear.**

This is `hexdump -C` that has lost its line breaks and its closing address. The last two of its four
records read −10.0 °C.

    00000000 a0 00 38 55 90 ff 38 00 a0 01 38 55 95 ff 38 e9 |..8U..8...8U..8.| 00000010 a0 02 38 55 9a ff 9c a0 a0 03 38 55 9f ff 9c 49 |..8U......8U...I|

This one has the letter O for a zero in its third record, which is the warm one.

    0000: A000385590FF3800  A001385595FF38E9  AO0238559AFF9CA0

- **Right:** a refusal that points to the mistake, or for the first, "Above −18.0 °C for 10 min".
  hex.stet says that "nothing that isn't understood is skipped".
- **Seen:** both get "At or below −18.0 °C for all 5 min", "Every minute from the oldest record to
  the newest is accounted for." and "Within". A 36-record dump that's "Over" did the same when it
  was joined like the first, and when its lines ended in a bare CR. With its closing address, the
  joined dump is refused, so this is rare.

**7. A spell that's over is left out, if the clock is lost a second time.**

    A00000001EFF38DA B0010000000001D6 A002000000FF9C73 A003000005FF9C9A A00400000AFF9C02
    A00500000FFF9CEB A006000014FF9CDE A007000019FF9C66 A00800001EFF9CE0 A009000023FF9CB9
    A00A000028FF9C2E A00B00002DFF38B2

The battery is flat, so the oldest record is already from 1 Jan 2020, 00:30. Then come "Restart,
clock lost", 40 minutes at −10.0 °C, and a cold reading. The clock is never set. Type
`2027-01-07 21:05` in "Stock came in". This is like bug 3, but the restart isn't the oldest record.

- **Right:** "Over", for at least 40 min, with 0 left out. "How it’s read" says that once the clock
  is lost, "no spell from then on is left out unless it was set again". README.md only asks that the
  clock "got back to where it was", so the two disagree here.
- **Seen:** "There are too few records to judge.", and "Earlier spells left out: 1."

**8. The paste dialog can't be used with the keyboard alone.**

Open "Paste a dump", paste any dump, and press Tab.

- **Right:** some key reaches "Read the dump" and "Open a file".
- **Seen:** Tab and Shift+Tab only change the text's indent, and Ctrl+Enter does nothing. Escape,
  which the code field's guide gives as the way out, closes the dialog.

### Gaps for the owner to decide

I saw each of these on the page. README.md gives the rules behind 10 and 11, but not this harm.

10. **In a full 2,048-slot memory, a slot that stays stuck is believed every other week,** since its
    counter comes round after two laps. I stuck one hourly full reading at −20.0 °C, where the room
    was at −10.0 °C from 18:00 to 18:55. The changes after it then read as cold, so "Over" became
    "No reading above −18.0 °C", with 0 damaged. With stock at 18:10, it's "Within".
11. **One wrong bit in unused memory holds up a cold log.** With 36 cold records and one `FE` in
    blank slot 250, that slot is shown as the oldest record, and it's "Possibly over". If the stock
    came in three days before the log begins, the note doesn't say that those days aren't judged.
12. **An address with no colon is read as data if longer groups follow it,** as in
    `0008 A001385595FF38E9`. The dump opens with most records damaged, and nothing points to the
    addresses. The ticket's evening went from "Over" to "Possibly over".
13. **A stray paste wipes the text that was waiting in the closed dialog,** and Ctrl+Z doesn't bring
    it back. That text could be a dump that was typed or corrected by hand.

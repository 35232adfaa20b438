// A short account of the format, and of how the page counts time.
import icons { Icon }
import widgets/dialog
import ./meaning
import ./paste_view
import ./record { Record }

const specimen = Record { counter: 930, clock: 3_692_040, event: :full(-210) }

pub view Guide(on.close) {
  <dialog.Dialog
    class="guide"
    aria-labelledby="guide-title"
    on.close={on.close()}
    on.paste={
      on.close()
      paste_view.take_paste(event)
    }
  >
    <header>
      <h2 id="guide-title">"How the dump is read"</h2>
      <button class="icon ghost" aria-label="Close" on.click={on.close()}>
        <Icon name={icons.x}/>
      </button>
    </header>
    <p>
      "This logger is invented. It writes an eight-byte record at least every five minutes, and "
      "when its memory is full, it goes round and overwrites the oldest."
    </p>
    <div class="specimen">
      for field in meaning.fields(:intact(specimen), record.encode(specimen)) key field.label {
        <div class="part-{field.part.name}">
          <code>{field.digits}</code><b>{field.label}</b>{field.meaning}
        </div>
      }
    </div>
    <Kinds/>
    <Rules/>
    <Spells/>
    <Stock/>
  </dialog.Dialog>
}

view Kinds() {
  <h3>"The four kinds of record"</h3>
  <dl class="part-kind">
    <dt><code>"A"</code>"Full reading"</dt>
    <dd>"The temperature in tenths of a degree, written about once an hour."</dd>
    <dt><code>"C"</code>"Small change"</dt>
    <dd>"How far it has moved since the record before."</dd>
    <dt><code>"D"</code>"Door event"</dt>
    <dd>"A small change, and whether the door opened or closed."</dd>
    <dt><code>"B"</code>"Restart"</dt>
    <dd>"The power came back. If the clock was lost, it starts again from 1 Jan 2020."</dd>
  </dl>
}

view Rules() {
  <h3>"The rules"</h3>
  <ul>
    <li>
      <b>"The counter gives the order. "</b>
      "It rolls over from 4095 to 0. The clock is only used to measure time, and not where it jumps."
    </li>
    <li>
      <b>"A stopped clock is a gap of unknown length. "</b>
      "The logger never writes two readings in one minute. So if two in a row have the same clock, "
      "each a full reading or a small change, any time may have passed. Their temperatures stay "
      "known, and the cause is given as “clock stopped”. It’s still a gap if damaged or missing "
      "records lie between the two. A door event or a restart may share its minute with another record."
    </li>
    <li>
      <b>"Damage isn’t guessed at. "</b>
      "After a damaged or missing record, or a restart, there’s no temperature until the next full reading."
    </li>
    <li>
      <b>"Unknown is never cold. "</b>
      "The minutes between two readings are cold only if both are at or below the limit. If either "
      "is above it, they all count as warm."
    </li>
  </ul>
}

view Spells() {
  <h3>"Spells and the allowance"</h3>
  <ul>
    <li>
      <b>"A spell runs from one cold reading to the next, "</b>
      "unless the time between them is known cold. So it joins warm and unknown time, and any "
      "reading at or below the limit ends it."
    </li>
    <li>
      <b>"It has two lengths. "</b>
      "“At least” is its longest unbroken run of warm readings. “At most” is all of its warm and "
      "unknown minutes, and has no bound if it holds a gap of unknown length or either end isn’t a "
      "cold reading."
    </li>
    <li>
      <b>"The worst spell decides. "</b>
      "A spell is over if its at-least exceeds the allowance, and possibly over if its at-most does "
      "or has no bound. Otherwise it’s within."
    </li>
    <li>
      <b>"With “Stock came in” empty, the whole log is judged, "</b>
      "except for an opening stretch of “no earlier full reading” that ends at a full reading. "
      "“Within” says nothing about any time outside the period that it names."
    </li>
  </ul>
}

view Stock() {
  <h3>"When the stock came in"</h3>
  <ul>
    <li>
      <b>"“Stock came in” leaves out earlier spells. "</b>
      "Give the time by the logger’s clock, as 2027-01-07 21:05. A spell that ended at or before it "
      "isn’t judged, listed or marked on the chart, and one that was under way counts whole. “Within” "
      "then runs from that time to the newest record."
    </li>
    <li>
      <b>"A spell that could be later still counts, "</b>
      "whatever its end time says. If the clock went back and could have shown the stock’s time "
      "twice, the first is used. If it stopped at the stock’s very minute, every spell from then on "
      "counts. So does one that ends on a damaged record."
    </li>
    <li>
      <b>"A power cut can put the clock in doubt. "</b>
      "After any restart that lost the clock, or once the clock has gone back across a restart or a "
      "damaged or missing record, no later spell is left out until the clock is set forward, to no "
      "later than the stock’s time. “Set forward” means a jump ahead that makes a gap of unknown "
      "length. A clock that was lost, or may have been, also has to get back to where it was."
    </li>
    <li>
      <b>"The rest is still about the whole log: "</b>
      "the headline, the warnings, the totals and the other tables. Empty the field to judge every "
      "spell again."
    </li>
  </ul>
}

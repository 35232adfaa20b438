// The selected record: its temperature, its bytes and what each of them means.
import icons { Icon }
import widgets/toasts
import ./hex
import ./meaning
import ./session
import ./words

pub view Inspector() {
  live slot = session.dump.slots[session.selected]
  live point = session.selected_index.map(index => session.dump.points[index])

  <section id="inspector" tabindex="-1" class="panel inspector" aria-label="Selected record">
    <header>
      <output class="display" class.warm={@point is some(it) and it.is_warm(session.limit)}>
        if @point?.temperature() is some(known) { {words.tenths(known)} } else { "--.-" }
        <small>" °C"</small>
      </output>
      <hgroup>
        <h2>{meaning.title(@slot)}</h2>
        <p id="place">
          if session.selected_index is some(index) {
            "{index + 1} of {session.dump.points.size}, at "
          } else {
            "At "
          }
          {hex.slot_address(session.selected)}
        </p>
      </hgroup>
      <Stepper/>
    </header>
    <dl class="fields">
      for i, field in meaning.fields(@slot, session.dump.bytes_at(session.selected)) key i {
        <div class="field part-{field.part.name}">
          <dt><code>{field.digits}</code><span>{field.label}</span></dt>
          <dd>{field.meaning}</dd>
        </div>
      }
    </dl>
    if session.selected_index is some(index) { <Working index={index}/> }
  </section>
}

view Stepper() {
  <div class="stepper">
    <button
      class="icon small"
      aria-label="Older record"
      disabled={session.neighbor(-1) is none}
      on.click={session.step(-1)}
    >
      <Icon name={icons.chevron_left}/>
    </button>
    <button
      class="icon small"
      aria-label="Newer record"
      disabled={session.neighbor(1) is none}
      on.click={session.step(1)}
    >
      <Icon name={icons.chevron_right}/>
    </button>
  </div>
}

view Working(index: Size) {
  <p id="working">{meaning.working(session.dump.points, index)}</p>
  <div class="actions">
    if meaning.related_full_reading(session.dump.points, index) is some(other) {
      <button class="small" on.click={session.select_index(other)}>
        if other < index { "Last full reading" } else { "Next full reading" }
      </button>
    }
    if session.dump.points[index].slot is :intact(_) {
      <button class="small ghost" on.click={try_damage()}>
        <Icon name={icons.zap}/>"What if it were damaged?"
      </button>
    }
  </div>
}

fn try_damage() {
  session.damage_selected() catch refusal {
    toasts.show(refusal.message(), kind: :warning, duration: 12s)
  }
}

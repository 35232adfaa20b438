// The answer: how long the room was above the limit, how much can't be known, and whether that's
// within the allowance.
import icons { Icon }
import ./decision { Judgment }
import ./readings
import ./record { SensorValue }
import ./session
import ./share_view { ReportButtons }
import ./stock
import ./verdict
import ./words { degrees, duration }

pub view Summary() {
  live points = session.dump.points
  live finding = verdict.finding(@points, session.timeline)
  live headline = unbroken(verdict.headline(@points, session.timeline))

  <section class="panel summary is-{@finding.name}" aria-label="Summary">
    <header>
      <hgroup>
        <p class="source">
          {session.title}
          if session.can_go_back {
            <button class="link" on.click={session.go_back()}>"Back to your dump"</button>
          }
        </p>
        <h2 id="headline">{@headline}</h2>
        <p id="caveat">{verdict.caveat(@points, session.timeline)}</p>
        if verdict.ending(session.dump) is some(ending) { <p id="ending">{ending}</p> }
      </hgroup>
      <div class="settings">
        <LimitField/><AllowanceField/><StockField key={session.open_count}/>
      </div>
    </header>
    <Decision/>
    <footer><Figures/><div class="share"><ReportButtons/></div></footer>
    if session.is_altered {
      <p class="altered" role="status">
        "These figures include damage that you added."
        <button class="link" on.click={session.undo_damage()}>"Restore the dump"</button>
      </p>
    }
  </section>
}

// A line mustn't break between a temperature and its unit.
fn unbroken(sentence: Str) -> Text { sentence.replace(" °C", "\u{A0}°C") }

view Decision() {
  live decided =
    decision.decide(session.dump.points, session.limit, session.allowance, session.came_in)

  <p id="decision" class={@decided.judgment?.name} role="status">
    <JudgmentIcon judgment={@decided.judgment}/>
    {unbroken(@decided.sentence)}
  </p>
  if session.came_in is some(clock) {
    <p id="stock-note" role="status">{stock.note(session.dump.points, session.limit, clock)}</p>
  }
}

pub view JudgmentIcon(judgment: Judgment?) {
  match judgment {
    some(:over) => <Icon name={icons.octagon_x}/>
    some(:possibly_over) => <Icon name={icons.triangle_alert}/>
    some(:within) => <Icon name={icons.circle_check}/>
    none => <Icon name={icons.circle_dashed}/>
  }
}

view Figures() {
  live totals = session.timeline.totals
  live warmest = readings.warmest(session.dump.points)

  <dl class="figures">
    <div>
      <dt><i class="swatch warm"></i>"Above the limit"</dt><dd>{duration(@totals.warm)}</dd>
    </div>
    <div>
      <dt><i class="swatch unknown"></i>"Unknown"</dt>
      <dd>{words.length(@totals.unknown, @totals.gaps)}</dd>
    </div>
    <div><dt><i class="swatch cold"></i>"Known cold"</dt><dd>{duration(@totals.cold)}</dd></div>
    <div>
      <dt><Icon name={icons.thermometer}/>"Warmest reading"</dt>
      <dd>
        if @warmest?.temperature() is some(temperature) { {degrees(temperature)} } else { "None" }
      </dd>
    </div>
  </dl>
}

view LimitField() {
  var typed = words.tenths(session.limit)

  live is_valid = words.read_tenths(@typed) is not none

  fn step(tenths: Int) {
    session.set_limit(SensorValue.of(session.limit + tenths) else session.limit)
    @typed = words.tenths(session.limit)
  }

  <div class="limit">
    <label for="limit">"Limit in °C"</label>
    <div class="stepper">
      <button class="icon" aria-label="Lower the limit" on.click={step(-5)}>
        <Icon name={icons.minus}/>
      </button>
      <input
        id="limit"
        autocomplete="off"
        aria-invalid={not @is_valid}
        aria-describedby="limit-hint"
        value={edit @typed}
        on.input={if words.read_tenths(@typed) is some(tenths) { session.set_limit(tenths) }}
        on.keydown.up.prevent={step(5)}
        on.keydown.down.prevent={step(-5)}
      />
      <button class="icon" aria-label="Raise the limit" on.click={step(5)}>
        <Icon name={icons.plus}/>
      </button>
    </div>
    <small id="limit-hint" class="danger" role="status">
      if not @is_valid {
        "Use −60 to 60, such as −18.5. Still showing {degrees(session.limit)}."
      }
    </small>
  </div>
}

view AllowanceField() {
  var typed = "{session.allowance}"

  live is_valid = decision.read_allowance(@typed) is not none

  <div class="allowance">
    <label for="allowance">"Allowed minutes in a row"</label>
    <input
      id="allowance"
      inputmode="numeric"
      autocomplete="off"
      aria-invalid={not @is_valid}
      aria-describedby="allowance-hint"
      value={edit @typed}
      on.input={
        if decision.read_allowance(@typed) is some(minutes) { session.set_allowance(minutes) }
      }
    />
    <small id="allowance-hint" class="danger" role="status">
      if not @is_valid {
        "Use a whole number from 1 to 1440. Still showing {session.allowance} min."
      }
    </small>
  </div>
}

view StockField() {
  var typed = ""

  live is_valid = @typed.is_blank() or stock.read_time(@typed) is not none

  <div class="stock">
    <label for="stock">"Stock came in"</label>
    <input
      id="stock"
      placeholder="YYYY-MM-DD HH:MM"
      autocomplete="off"
      aria-invalid={not @is_valid}
      aria-describedby="stock-hint"
      value={edit @typed}
      on.input={if @is_valid { session.set_came_in(stock.read_time(@typed)) }}
    />
    <small id="stock-hint" class="danger" role="status">
      if not @is_valid {
        "Use a real date and time from 2020 to 2050, such as 2027-01-07 21:05. "
        "Still showing {session.came_in.map(words.moment) else "every spell"}."
      }
    </small>
  </div>
}

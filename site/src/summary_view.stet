// The answer: how long the room was above the limit, how much can't be known, and whether that's
// within the allowance.
import icons { Icon }
import ./decision
import ./judgment_view { JudgmentIcon }
import ./readings
import ./session
import ./settings_view { Settings }
import ./share_view { ReportButtons }
import ./verdict
import ./words { degrees, duration }

pub view Summary() {
  live points = session.dump.points
  live finding = verdict.finding(@points, session.timeline)
  live headline = unbroken(verdict.headline(@points, session.timeline))

  <section class="panel summary is-{@finding.name}" aria-label="Summary">
    <header>
      <hgroup>
        <p class="source">
          {session.title}
          if session.can_go_back {
            <button class="link" on.click={session.go_back()}>"Back to your dump"</button>
          }
        </p>
        <h2 id="headline">{@headline}</h2>
        <p id="caveat">{verdict.caveat(@points, session.timeline)}</p>
        if verdict.ending(session.dump) is some(ending) { <p id="ending">{ending}</p> }
      </hgroup>
      <Settings/>
    </header>
    <Decision/>
    <footer><Figures/><div class="share"><ReportButtons/></div></footer>
    if session.is_altered {
      <p class="altered" role="status">
        "These figures include damage that you added."
        <button class="link" on.click={session.undo_damage()}>"Restore the dump"</button>
      </p>
    }
  </section>
}

// A line mustn't break between a temperature and its unit.
fn unbroken(sentence: Str) -> Text { sentence.replace(" °C", "\u{A0}°C") }

view Decision() {
  live decided = decision.decide(session.assessment)

  <p id="decision" class={@decided.judgment?.name} role="status">
    <JudgmentIcon judgment={@decided.judgment}/>
    {unbroken(@decided.sentence)}
  </p>
  if session.assessment.note() is some(note) { <p id="stock-note" role="status">{note}</p> }
}

view Figures() {
  live totals = session.timeline.totals
  live warmest = readings.warmest(session.dump.points)

  <dl class="figures">
    <div>
      <dt><i class="swatch warm"></i>"Above the limit"</dt><dd>{duration(@totals.warm)}</dd>
    </div>
    <div>
      <dt><i class="swatch unknown"></i>"Unknown"</dt>
      <dd>{words.length(@totals.unknown, @totals.gaps)}</dd>
    </div>
    <div><dt><i class="swatch cold"></i>"Known cold"</dt><dd>{duration(@totals.cold)}</dd></div>
    <div>
      <dt><Icon name={icons.thermometer}/>"Warmest reading"</dt>
      <dd>
        if @warmest?.temperature() is some(temperature) { {degrees(temperature)} } else { "None" }
      </dd>
    </div>
  </dl>
}

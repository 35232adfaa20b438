// The strips of events and spells above the chart, and the key to them.
import icons { Icon }
import ./decision { Judgment }
import ./marks { Kind }
import ./session

pub view Events(xs: [F64]) {
  live found = marks.find(session.dump.points, session.timeline.spans)

  <div class="events" aria-hidden="true">
    for i, mark in @found key i {
      (left, right) = (xs[mark.from], xs[mark.to])
      if mark.kind == :door {
        <i class="door" style.left="{left}%" style.width="{right - left}%"></i>
      } else {
        <span class="event" style.left="{(left + right) / 2.0}%"><Symbol kind={mark.kind}/></span>
      }
    }
  </div>
}

pub view SpellMarks(xs: [F64]) {
  <div class="spells" aria-hidden="true">
    for spell in session.assessment.spells key spell.from {
      judgment = decision.judge(spell, session.allowance)
      (left, right) = (xs[spell.from], xs[spell.to])
      if judgment == :within or left > 100.0 { continue }
      <i class="spell {judgment.name}" style.--left="{left}%" style.width="{right - left}%"></i>
    }
  </div>
}

pub view Legend() {
  <ul class="legend" aria-label="Key to the chart">
    for kind in Kind.all { <li><Symbol kind={kind}/>{kind.label}</li> }
    for judgment in [Judgment.over, :possibly_over] {
      <li><i class="spell {judgment.name}"></i>{judgment.label}</li>
    }
    <li><b>"?"</b>"Not to scale"</li>
  </ul>
}

view Symbol(kind: Kind) {
  match kind {
    :door => <i class="door"></i>
    :damage => <span class="damage"><Icon name={icons.x}/></span>
    :restart => <Icon name={icons.power}/>
    :clock_jump => <Icon name={icons.clock}/>
    :clock_stopped => <Icon name={icons.circle_pause}/>
  }
}

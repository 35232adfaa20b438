// The memory as the ring that it is, clockwise from address zero at the top.
import ./hex
import ./readings { Point }
import ./session

const inner_radius = 62.0
const outer_radius = 86.0

pub view Ring() {
  <section class="panel ring" aria-labelledby="ring-title">
    <header><h2 id="ring-title">"The memory ring"</h2></header>
    <div class="body">
      <svg
        viewBox="-100 -100 200 200"
        role="img"
        aria-label="Each slot of the memory, colored by its reading"
      >
        for position, point in session.points_by_position key position {
          <path
            role="presentation"
            class="slot {shade(point)}"
            d={wedge(position)}
            on.click={session.select(position)}
          />
        }
        <text class="origin" y="-38">"0000 →"</text>
        if session.dump.points.first() is some(oldest) {
          <path
            class="oldest"
            transform="rotate({angle(F64(oldest.position))})"
            d="M0-58V-97l13 4.5L0-88"
          />
        }
        <circle
          class="selected"
          transform="rotate({angle(F64(session.selected) + 0.5)})"
          cy="-54"
          r="4"
        />
        <text class="count" y="6">"{session.dump.slots.size}"</text>
        <text y="21">
          if session.dump.slots.size == 1 { "slot" } else { "slots" }
        </text>
      </svg>
      <Facts/>
    </div>
    <p>"The logger writes clockwise. The flag marks the oldest record that’s left."</p>
  </section>
}

view Facts() {
  live first_damaged = session.dump.points.first_where(point => point.slot is :damaged(_))

  <dl class="facts">
    <Fact label="Oldest record" point={session.dump.points.first()}/>
    <Fact label="Counter rolls over" point={session.dump.rollover()}/>
    <Fact label="Newest record" point={session.dump.points.last()}/>
    <Fact
      label={
        if session.dump.damaged_count() > 1 {
          "First of {session.dump.damaged_count()} damaged"
        } else {
          "Damaged record"
        }
      }
      point={@first_damaged}
    />
  </dl>
}

view Fact(label: Str, point: Point?) {
  <div>
    <dt>{label}</dt>
    <dd>
      if point is some(found) {
        <button
          class="link address"
          aria-label="{label}: {hex.slot_address(found.position)}"
          on.click={session.select(found.position)}
        >
          {hex.slot_address(found.position)}
        </button>
      } else {
        "None"
      }
    </dd>
  </div>
}

fn shade(point: Point?) -> Literal {
  found = point else return "erased"
  if found.slot is :damaged(_) { return "damaged" }
  if found.temperature() is none { return "unknown" }
  if found.is_warm(session.limit) { "warm" } else { "cold" }
}

// In degrees, clockwise from the top.
fn angle(position: F64) -> F64 { 360.0 * position / F64(session.dump.slots.size) }

// A wedge stops a little short of the next one, which also keeps a ring of one slot from vanishing.
fn wedge(position: Size) -> Text {
  (start, end) = (angle(F64(position)), angle(F64(position) + 0.8))
  is_large = if end - start > 180.0 { 1 } else { 0 }
  outside = "A{outer_radius} {outer_radius} 0 {is_large} 1 {corner(outer_radius, end)}"
  inside = "A{inner_radius} {inner_radius} 0 {is_large} 0 {corner(inner_radius, start)}"
  "M{corner(outer_radius, start)}{outside}L{corner(inner_radius, end)}{inside}Z"
}

fn corner(radius: F64, degrees: F64) -> Text {
  radians = degrees.to_radians()
  "{(radius * radians.sin()).to_fixed(2)} {(-radius * radians.cos()).to_fixed(2)}"
}

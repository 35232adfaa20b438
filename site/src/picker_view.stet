// Lies over the chart, so that a point can be chosen with the pointer or the keys.
import ./axes { Scale }
import ./meaning
import ./readings { Point }
import ./session
import ./words

pub view Picker(xs: [F64], scale: Scale, children: view()) {
  var pointer_x: F64? = none

  live hovered = if @pointer_x is some(x) { axes.nearest(xs, x) } else { none }

  <div
    class="picker"
    tabindex="0"
    role="slider"
    aria-label="Selected record on the chart"
    aria-valuemin="1"
    aria-valuemax={session.dump.points.size}
    aria-valuenow={(session.selected_index else 0) + 1}
    on.pointermove={if not event.touch { @pointer_x = 100.0 * event.x / event.width }}
    on.pointerleave={@pointer_x = none}
    on.click={
      if axes.nearest(xs, 100.0 * event.x / event.width) is some(index) {
        session.select_index(index)
      }
    }
    on.keydown={follow_key(event)}
  >
    children()
    if session.selected_index is some(index) {
      <Cursor point={session.dump.points[index]} x={xs[index]} scale={scale} class="selected"/>
    }
    if @hovered is some(index) {
      <Cursor point={session.dump.points[index]} x={xs[index]} scale={scale}/>
      <Readout point={session.dump.points[index]} x={xs[index]} scale={scale}/>
    }
  </div>
}

fn follow_key(event: KeyEvent) {
  if session.dump.points.is_empty() or event.alt or event.meta { return }
  match event.key {
    "ArrowLeft" => session.step(-1)
    "ArrowRight" => session.step(1)
    "Home" => session.select_index(0)
    "End" => session.select_index(session.dump.points.size - 1)
    else => return
  }

  event.prevent_default()
}

view Cursor(point: Point, x: F64, scale: Scale, ...div) {
  if 0.0 <= x <= 100.0 {
    <div class="cursor" style.left="{x}%" ...>
      if point.temperature() is some(temperature) { <i style.top="{scale.y(temperature)}%"></i> }
    </div>
  }
}

view Readout(point: Point, x: F64, scale: Scale) {
  live would_cover_point = point.temperature() is some(known) and scale.y(known) < 40.0

  <div
    class="readout"
    class.low={@would_cover_point}
    class.flipped={x > 60.0}
    style.left="{x.clamp(0.0, 100.0)}%"
    aria-hidden="true"
  >
    <b>{point.temperature().map(words.degrees) else "Unknown"}</b>
    <span>
      {meaning.title(point.slot)}
      if point.slot is :intact(found) { ", {words.time_of_day(found.clock)}" }
    </span>
  </div>
}

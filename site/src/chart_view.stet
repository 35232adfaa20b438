// The temperature from the oldest record to the newest.
import ./axes { Scale }
import ./marks_view { Events, Legend, SpellMarks }
import ./picker_view { Picker }
import ./session
import ./spans { Span }
import ./words
import ./zoom
import ./zoom_view { Zoom }

var window_width = Window.size().0

task follow_window {
  loop {
    await Window.wait_for(["resize"])
    @window_width = Window.size().0
  }
}

pub view Chart() {
  var range = zoom.whole

  live places = axes.places(session.dump.points.size, session.timeline.spans)
  live xs = @places.map(place => zoom.percent(place, @range))
  live scale = axes.scale(session.dump.points, session.limit)

  <section class="panel" aria-labelledby="chart-title">
    <header><h2 id="chart-title">"Oldest to newest"</h2><Legend/></header>
    <div class="chart">
      <div><Events xs={@xs}/><SpellMarks xs={@xs}/></div>
      <svg class="degrees" aria-hidden="true">
        for line in @scale.lines() {
          <text x="100%" y="{@scale.y(line)}%">"{words.tenths(line).replace(".0", "")}°"</text>
        }
      </svg>
      <Picker xs={@xs} scale={@scale}><Plot xs={@xs} scale={@scale}/></Picker>
      <TimeAxis xs={@xs}/>
      <div><Zoom range={edit @range} places={@places}/></div>
    </div>
  </section>
}

view Plot(xs: [F64], scale: Scale) {
  <svg class="plot" role="img" aria-label="Chart of the temperature">
    <pattern
      id="hatching"
      width="6"
      height="6"
      patternUnits="userSpaceOnUse"
      patternTransform="rotate(45)"
    >
      <rect class="hatch" width="1.5" height="6"/>
    </pattern>
    for line in scale.lines() {
      <line class="grid" x2="100%" y1="{scale.y(line)}%" y2="{scale.y(line)}%"/>
    }
    for stretch in session.timeline.stretches key stretch.from {
      if stretch.state is :unknown(_) {
        <rect
          class="unknown"
          x="{xs[stretch.from]}%"
          width="{xs[stretch.to] - xs[stretch.from]}%"
          height="100%"
          fill="url(#hatching)"
        />
      } else {
        <Curve stretch={stretch} xs={xs} scale={scale}/>
      }
    }
    for span in session.timeline.spans key span.from {
      if axes.is_to_scale(span) { continue }
      <text class="break" x="{(xs[span.from] + xs[span.to]) / 2.0}%" y="100%" dy="-8">"?"</text>
    }
    <line class="limit" x2="100%" y1="{scale.y(session.limit)}%" y2="{scale.y(session.limit)}%"/>
    <text class="limit-label" x="6" y="{scale.y(session.limit)}%" dy="-6">
      "Limit {words.degrees(session.limit)}"
    </text>
    for index, point in session.dump.points key index {
      temperature = point.temperature() else continue
      <circle
        class="dot"
        class.warm={point.is_warm(session.limit)}
        cx="{xs[index]}%"
        cy="{scale.y(temperature)}%"
        r="2"
      />
    }
  </svg>
}

// A polyline can't be given percentages, so it gets a drawing of its own that's stretched to fit.
view Curve(stretch: Span, xs: [F64], scale: Scale) {
  live corners = List
    .filled_by(stretch.to - stretch.from + 1, step => stretch.from + step)
    .filter_map(
      index => session.dump.points[index].temperature()
        .map(it => "{xs[index].to_fixed(2)},{scale.y(it).to_fixed(2)}")
    )
    .join(" ")

  <svg
    class="curve"
    class.warm={stretch.state == :warm}
    viewBox="0 0 100 100"
    preserveAspectRatio="none"
  >
    <polygon points="{xs[stretch.from]},100 {@corners} {xs[stretch.to]},100"/>
    <polyline points={@corners}/>
  </svg>
}

view TimeAxis(xs: [F64]) {
  live ticks = axes.ticks(
    session.dump.points,
    session.timeline.spans,
    xs,
    if @window_width < 700 { 4 } else { 12 },
  )

  <svg class="times" aria-hidden="true">
    for i, tick in @ticks key i {
      <line x1="{tick.x}%" x2="{tick.x}%" y2="5"/>
      <text class="time" x="{tick.x}%" y="18">{words.time_of_day(tick.clock)}</text>
      if i == 0 or words.date(@ticks[i - 1].clock) != words.date(tick.clock) {
        <text class="date" x="{tick.x}%" y="32">{words.date(tick.clock)}</text>
      }
    }
  </svg>
}

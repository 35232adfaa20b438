import icons { Icon }
import ./chart_view { Chart }
import ./examples { Example }
import ./session
import ./summary_view { Summary }

view Page() {
  <div class="app">
    <TopBar/>
    <main>
      <div class="findings"><Summary/><Chart/></div>
    </main>
  </div>
}

view TopBar() {
  <header class="top-bar">
    <h1><Icon name={icons.snowflake}/>"Freezer Logger Dump Reader"</h1>
    <ExamplePicker/>
  </header>
}

view ExamplePicker() {
  live current: Example? = if session.source is :example(example) { example } else { none }

  <select
    aria-label="Example"
    value={@current}
    on.change={if value is some(example) { session.open_example(example) }}
  >
    <option value="" disabled>"Try an example…"</option>
    for example in Example.all { <option value={example.name}>{example.title}</option> }
  </select>
}

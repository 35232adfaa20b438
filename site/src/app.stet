import icons { Icon }
import uploads
import widgets/toasts
import ./chart_view { Chart }
import ./examples { Example }
import ./guide_view { Guide }
import ./inspector_view { Inspector }
import ./memory_view { Memory }
import ./paste_view { PasteDialog }
import ./ring_view { Ring }
import ./session
import ./summary_view { Summary }
import ./tables_view { Tables }

// The inner handler hears a paste before the drop zone does. The outer one hears it when nothing
// has the focus.
view Page() {
  <div on.paste={paste_view.take_paste(event)}>
    <uploads.DropZone
      class="app"
      on.files={if value.first() is some(file) { paste_view.take_file(file) }}
    >
      <div on.paste={paste_view.take_paste(event)}>
        <TopBar/>
        <main>
          <div class="findings">
            <Summary/><Chart key={session.open_count}/><div class="pair"><Tables/><Ring/></div>
          </div>
          <div class="evidence"><Inspector/><Memory/></div>
        </main>
        <PasteDialog/>
      </div>
      <toasts.ToastList/>
    </uploads.DropZone>
  </div>
}

view TopBar() {
  var shows_guide = false

  <header class="top-bar">
    <h1><Icon name={icons.snowflake}/>"Freezer Logger Dump Reader"</h1>
    <button class="ghost help" aria-label="How it’s read" on.click={@shows_guide = true}>
      <Icon name={icons.book_open}/><span class="wide-only">"How it’s read"</span>
    </button>
    <ExamplePicker/>
    <button class="primary" on.click={paste_view.open_dialog()}>
      <Icon name={icons.clipboard_paste}/>"Paste a dump"
    </button>
  </header>
  if @shows_guide { <Guide on.close={@shows_guide = false}/> }
}

view ExamplePicker() {
  live current: Example? = if session.source is :example(example) { example } else { none }

  <select
    aria-label="Example"
    value={@current}
    on.change={if value is some(example) { session.open_example(example) }}
  >
    <option value="" disabled>"Try an example…"</option>
    for example in Example.all { <option value={example.name}>{example.title}</option> }
  </select>
}

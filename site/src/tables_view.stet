// The stretches that need attention, the spells that they make up, and the whole sequence of
// records.
import extra/data_table { column }
import widgets/tabs
import ./hex
import ./judgment_view { JudgmentIcon }
import ./listing
import ./session
import ./spell_listing
import ./words

table Listing | label: Str {
  stretches   | "Warm or unknown"
  spells      | "Spells"
  records     | "Every record"
}

pub view Tables() {
  var shown = Listing.stretches

  <section class="panel tables" aria-label="Stretches, spells and records">
    <tabs.Tabs
      id="tables"
      aria-label="Lists"
      items={Listing.all}
      selected={@shown}
      on.select={@shown = value}
    >
      view label(tab) { {tab.label} }
    </tabs.Tabs>
    <tabs.Panel id="tables">
      match @shown {
        :stretches => <Stretches key={session.open_count}/>
        :spells => <Spells key={session.open_count}/>
        :records => <Records key={session.open_count}/>
      }
    </tabs.Panel>
  </section>
}

view Stretches() {
  live rows = listing.stretch_rows(session.dump.points, session.timeline)
  live columns = [
    column("finding", "Stretch", sortable: false),
    column("period", "By the logger’s clock", sortable: false),
    column("length", "Length", sortable: false, numeric: true),
    bytes_column(),
  ]
  live table = data_table.table(@rows, row => "{row.number}", @columns)

  <data_table.Table
    table={@table}
    label="Warm or unknown stretches"
    empty={
      if session.timeline.stretches.is_empty() {
        "There are too few records to make a stretch."
      } else {
        "No stretch is warm or unknown."
      }
    }
  >
    view cell(row, field) {
      match field {
        "finding" => <span class="finding">
          <i class="swatch" class.warm={row.is_warm} class.unknown={not row.is_warm}></i>
          {row.finding}
        </span>
        "period" => <span class="period">{row.period}</span>
        "bytes" => <BytesLink position={row.position}/>
        else => "{@table.cell_text(row, field)}"
      }
    }
  </data_table.Table>
  if @table.page_count > 1 { <data_table.Footer table={@table}/> }
}

view Spells() {
  live rows = spell_listing.rows(session.assessment)
  live columns = [
    column("judgment", "Judgment", sortable: false),
    column("period", "By the logger’s clock", sortable: false),
    column("at_least", "At least", sortable: false, numeric: true),
    column("at_most", "At most", sortable: false, numeric: true),
    column("warmest", "Warmest", sortable: false, numeric: true),
    bytes_column(),
  ]
  live table = data_table.table(@rows, row => "{row.number}", @columns)

  <data_table.Table table={@table} label="Spells" empty="There are no spells.">
    view cell(row, field) {
      match field {
        "judgment" => <span class="finding {row.judgment.name}">
          <JudgmentIcon judgment={row.judgment}/>
          {row.judgment.label}
        </span>
        "period" => <span class="period">{row.period}</span>
        "at_least" => "{words.duration(row.at_least)}"
        "at_most" => <span class.wraps={row.at_most is none}>
          {row.at_most.map(words.duration) else "No upper bound"}
        </span>
        "warmest" => <span class.wraps={row.warmest is none}>
          {row.warmest.map(words.degrees) else "No warm reading"}
        </span>
        "bytes" => <BytesLink position={row.position}/>
        else => "{@table.cell_text(row, field)}"
      }
    }
  </data_table.Table>
  if @table.page_count > 1 { <data_table.Footer table={@table}/> }
}

view Records() {
  live rows = listing.record_rows(session.dump.points)
  live columns = [
    column("number", "Order", width: 84, numeric: true),
    column("counter", "Counter", sortable: false, width: 84, numeric: true),
    column("clock", "Clock", sortable: false, width: 176),
    column("kind", "Record", sortable: false, filter: true, width: 150),
    column("temperature", "°C", width: 90, numeric: true),
    bytes_column(width: 80),
  ]
  live table = data_table.table(@rows, row => "{row.number}", @columns, is_paged: false)

  <div class="filters"><data_table.Filter table={@table} field="kind"/></div>
  <data_table.Table
    table={@table}
    label="Records"
    empty="The memory is blank."
    cards={false}
    style.max-height="26rem"
  >
    view cell(row, field) {
      match field {
        "counter" => if row.counter is some(counter) { "{counter}" }
        "temperature" => if row.temperature is some(known) {
          "{words.tenths(known)}"
        } else {
          "Unknown"
        }
        "bytes" => <BytesLink position={row.position}/>
        else => "{@table.cell_text(row, field)}"
      }
    }
  </data_table.Table>
}

// It draws a row's `position` as an address. The table would align a column of that field as
// numbers.
fn bytes_column(width: data_table.Width? = none) -> data_table.Column {
  column("bytes", "Bytes", sortable: false, width: width, has_data: false)
}

view BytesLink(position: Size) {
  live address = hex.slot_address(position)

  <button
    class="link address row-link"
    aria-label="Show the bytes at {@address}"
    aria-current={if position == session.selected { "true" } else { none }}
    on.click={
      session.select(position)
      Window.scroll_into_view("inspector")
    }
  >
    {@address}
  </button>
}

// The fields for the limit, the allowance and the stock's time. Text that can't be used gets a
// hint, and leaves the last good value in force.
import icons { Icon }
import ./record { SensorValue }
import ./session
import ./settings { read_allowance, read_limit, read_stock_time }
import ./words

pub view Settings() {
  <div class="settings"><LimitField/><AllowanceField/><StockField key={session.open_count}/></div>
}

view LimitField() {
  var typed = words.tenths(session.limit)

  fn step(tenths: Int) {
    session.set_limit(SensorValue.of(session.limit + tenths) else session.limit)
    @typed = words.tenths(session.limit)
  }

  <Field
    id="limit"
    label="Limit in °C"
    typed={edit @typed}
    is_valid={read_limit(@typed) is not none}
    advice="Use −60 to 60, such as −18.5."
    in_force={words.degrees(session.limit)}
    on.input={if read_limit(@typed) is some(tenths) { session.set_limit(tenths) }}
    on.keydown.up.prevent={step(5)}
    on.keydown.down.prevent={step(-5)}
  >
    view before() {
      <button class="icon" aria-label="Lower the limit" on.click={step(-5)}>
        <Icon name={icons.minus}/>
      </button>
    }
    view after() {
      <button class="icon" aria-label="Raise the limit" on.click={step(5)}>
        <Icon name={icons.plus}/>
      </button>
    }
  </Field>
}

view AllowanceField() {
  var typed = "{session.allowance}"

  <Field
    id="allowance"
    label="Allowed minutes in a row"
    inputmode="numeric"
    typed={edit @typed}
    is_valid={read_allowance(@typed) is not none}
    advice="Use a whole number from 1 to 1440."
    in_force="{session.allowance} min"
    on.input={if read_allowance(@typed) is some(minutes) { session.set_allowance(minutes) }}
  />
}

view StockField() {
  var typed = ""

  live is_valid = @typed.is_blank() or read_stock_time(@typed) is not none

  <Field
    id="stock"
    label="Stock came in"
    placeholder="YYYY-MM-DD HH:MM"
    typed={edit @typed}
    is_valid={@is_valid}
    advice="Use a real date and time from 2020 to 2050, such as 2027-01-07 21:05."
    in_force={session.came_in.map(words.moment) else "every spell"}
    on.input={if @is_valid { session.set_came_in(read_stock_time(@typed)) }}
  />
}

// A label, an input and its hint. `before` and `after` are drawn on either side of the input.
view Field(
  id: Literal,
  label: Str,
  edit typed: Text,
  is_valid: Bool,
  advice: Str,
  in_force: Str,
  before: view() = view() {},
  after: view() = view() {},
  ...input,
) {
  <div class="setting {id}">
    <label for={id}>{label}</label>
    <div class="entry">
      before()
      <input
        id={id}
        autocomplete="off"
        aria-invalid={not is_valid}
        aria-describedby="{id}-hint"
        value={edit @typed}
        ...
      />
      after()
    </div>
    <small id="{id}-hint" class="danger" role="status">
      if not is_valid { "{advice} Still showing {in_force}." }
    </small>
  </div>
}

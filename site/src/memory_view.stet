// The dump itself, in the order of its addresses, with a record on each line.
import page
import ./hex
import ./meaning
import ./readings { Point }
import ./session
import ./share_view { CopyHexButton }
import ./words

// In pixels, as in the style sheet and the loop below.
const line_height = 24.0

pub view Memory() {
  task show_selected {
    restart on session.selected, session.dump.bytes

    await next_draw()
    scroll_to_selected()
  }

  <section class="panel memory" aria-labelledby="memory-title">
    <header><h2 id="memory-title">"The dump"</h2><CopyHexButton/></header>
    <div
      id="memory"
      role="listbox"
      tabindex="0"
      aria-label="Slots, by address"
      aria-activedescendant="slot-{session.selected}"
      on.keydown.up.prevent={session.select(max(session.selected - 1, 0))}
      on.keydown.down.prevent={session.select(
        min(session.selected + 1, session.dump.slots.size - 1)
      )}
    >
      for position, point in session.points_by_position key position row_height 24 {
        <Line position={position} point={point}/>
      }
    </div>
  </section>
}

// This scrolls only the list. Window.reveal_row would also pull the page away from the chart.
fn scroll_to_selected() {
  list = page.rect("#memory") else return
  if page.rect("#slot-{session.selected}") is some(line) {
    if list.y <= line.y and line.y + line.height <= list.y + list.height { return }
  }

  top = (F64(session.selected) + 0.5) * line_height - list.height / 2.0
  Window.scroll("memory", 0, top.to_int_clamped(0, 1_000_000))
}

view Line(position: Size, point: Point?) {
  live slot = point?.slot else :erased
  live bytes = session.dump.bytes_at(position).map(hex.byte_text).join(" ")

  <div
    id="slot-{position}"
    class="line"
    class.oldest={session.dump.points.first()?.position == position}
    class.damaged={@slot is :damaged(_)}
    class.erased={@slot == :erased}
    role="option"
    aria-selected={position == session.selected}
    on.click={session.select(position)}
  >
    <code class="address">{hex.slot_address(position)}</code>
    <code class="bytes">
      if @slot is :intact(_) {
        <span class="part-kind">{@bytes[..1]}</span>
        <span class="part-counter">{@bytes[1..6]}</span>
        <span class="part-clock">{@bytes[6..15]}</span>
        <span class="part-value">{@bytes[15..21]}</span>
        <span class="part-check">{@bytes[21..]}</span>
      } else {
        {@bytes}
      }
    </code>
    <span class="title" class.routine={@slot.record()?.event is some(:change(_))}>
      {meaning.title(@slot)}
    </span>
    if point is some(written) {
      <span class="degrees" class.warm={written.is_warm(session.limit)}>
        {written.temperature().map(words.tenths) else "?"}
      </span>
    }
  </div>
}

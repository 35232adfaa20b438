// The controls under the chart that choose how much of it is in view.
import icons { Icon }
import widgets/range_slider { Range }
import ./session
import ./zoom

pub view Zoom(edit range: Range, places: [F64]) {
  live width = @range.high - @range.low
  live focus = match session.selected_index {
    some(index) => (places[index] * F64(zoom.whole.high)).round().to_int_clamped(0, zoom.whole.high)
    none => (@range.low + @range.high) / 2
  }

  task keep_selection_in_view {
    restart on session.selected

    if @focus < @range.low or @focus > @range.high { @range = zoom.around(@focus, @width) }
  }

  <div class="zoom">
    <range_slider.Slider
      aria-label="Part of the chart in view"
      low_label="Start of the view"
      high_label="End of the view"
      max={zoom.whole.high}
      value={edit @range}
    />
    <button
      class="icon small ghost"
      aria-label="Zoom out"
      disabled={@range == zoom.whole}
      on.click={@range = zoom.around(@focus, @width * 2)}
    >
      <Icon name={icons.zoom_out}/>
    </button>
    <button
      class="icon small ghost"
      aria-label="Zoom in"
      disabled={@width <= zoom.narrowest}
      on.click={@range = zoom.around(@focus, @width / 2)}
    >
      <Icon name={icons.zoom_in}/>
    </button>
  </div>
}

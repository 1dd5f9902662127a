import locale
import ../charts/axis { Axis }

// A chart's scale. It fills the nearest positioned element, and has its numbers to the left.
pub view GridLines(axis: Axis) {
  <div class="grid-lines" aria-hidden="true">
    for tick in axis.ticks() {
      <div style.bottom="{axis.percent(tick)}%">
        <span>
          {if tick < 100_000 { locale.number(tick) } else { locale.compact(tick) }}
        </span>
      </div>
    }
  </div>
}

// The meter's running total beside the bills'. They part while the utility guesses.
import locale
import ../charts/axis { Axis }
import ../charts/running { Point, Running }
import ../rules/days { date_of }
import ../rules/readings { Mark }
import ../rules/wording { reading_name }
import ../screens
import ../state
import ./grid_lines { GridLines }

pub view RunningChart() {
  live running = Running.of(state.review.timeline, state.household.bills.all)

  <section class="panel" id="running">
    <header>
      <hgroup>
        <h2>"The meter against the bills"</h2>
        <p>"Running totals, in {state.account.unit.symbol}. Each dot is a trusted reading."</p>
      </hgroup>
      <ul class="legend">
        <li><i class="used"></i>"Used"</li>
        <li><i class="billed"></i>"Billed"</li>
        if @running is some(running) and running.pieces.any(piece => not piece.is_measured) {
          <li><i class="unmeasured"></i>"Not measured"</li>
        }
      </ul>
    </header>
    if @running is some(running) {
      <Plot running={running} axis={Axis.reaching(running.highest())}/>
    } else {
      <p class="empty">"Add two readings or a bill, and they'll be drawn here."</p>
    }
  </section>
}

// The drawing is 100 by 100, and is stretched to fit.
fn path(points: [Point], running: Running, axis: Axis) -> Text {
  points
    .map(point => {
      down = 100.0 - axis.percent(max(point.units, 0))
      "{running.percent_across(point.day).to_fixed(2)},{down.to_fixed(2)}"
    })
    .join(" ")
}

view Plot(running: Running, axis: Axis) {
  <div class="plot">
    <GridLines axis={axis}/>
    <svg
      viewBox="0 0 100 100"
      preserveAspectRatio="none"
      role="img"
      aria-label="Running totals of use"
    >
      for bill in running.bills key bill.from.day {
        <polygon points={path(bill.used + [bill.to, bill.from], running, axis)}/>
        <polyline class="billed" points={path([bill.from, bill.to], running, axis)}/>
      }
      for piece in running.pieces key piece.from.day {
        <polyline
          class={if piece.is_measured { "used" } else { "unmeasured" }}
          points={path([piece.from, piece.to], running, axis)}
        />
      }
    </svg>
    for day in running.month_starts() {
      <span class="month" style.left="{running.percent_across(day)}%">
        {locale.date(date_of(day), :short_month)}<small>"{date_of(day).year}"</small>
      </span>
    }
    for mark in state.review.timeline.marks key mark.id {
      <Dot
        mark={mark}
        left={running.percent_across(mark.day)}
        bottom={axis.percent(running.units_by(mark.day))}
      />
    }
  </div>
}

view Dot(mark: Mark, left: F64, bottom: F64) {
  reading = state.logbook.get(mark.id) else return
  name = reading_name(reading.seen())
  is_doubted = state.review.questions.any(question => question.reading.id == mark.id)

  <button
    class="plain dot"
    class.doubted={is_doubted}
    style.left="{left}%"
    style.bottom="{bottom}%"
    tabindex="-1"
    aria-label={name}
    data-tip={name}
    on.click={screens.edit_reading(mark.id)}
  >
    if is_doubted {
      <span>"Check"</span>
    } else if reading.event != :nothing {
      <span>
        if reading.event == :rollover { "Rollover" } else { "New meter" }
      </span>
    }
  </button>
}

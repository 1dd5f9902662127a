// Each bill's use as it was billed and as it happened, colored by price tier.
import locale
import ../charts/axis { Axis }
import ../charts/stacks { Layer, billed_stack, tiers_in, used_stack }
import ../rules/days { Day, date_of }
import ../rules/statement { Line }
import ../rules/wording { name_of, quantity }
import ../state
import ./grid_lines { GridLines }

pub view TierChart(on.open: Day) {
  lines = state.statement.lines
  axis = Axis.reaching(lines.map(line => max(line.units, line.bill.units)).max() else 0)

  <section class="panel" id="tiers">
    <header>
      <hgroup>
        <h2>"Where the use belongs"</h2>
        <p>"In {state.account.unit.symbol}. Choose a month to see the math."</p>
      </hgroup>
      <Legend/>
    </header>
    <div class="scroller">
      <div class="plot">
        <GridLines axis={axis}/>
        for i, line in lines key line.bill.from {
          <Pair line={line} axis={axis} is_first={i == 0} on.open={on.open(line.bill.from)}/>
        }
      </div>
    </div>
  </section>
}

view Legend() {
  <ul class="legend">
    <li><i class="billed"></i>"Billed"</li>
    <li><i></i>"Used"</li>
    for tier in tiers_in(state.statement.lines) {
      <li>
        <i data-tier={tier}></i>{if tier == 0 { "No rate" } else { "Tier {tier}" }}
      </li>
    }
  </ul>
}

view Pair(line: Line, axis: Axis, is_first: Bool, on.open) {
  middle = date_of(line.bill.middle())
  (billed, used) = (quantity(line.bill.units, state.account), quantity(line.units, state.account))
  summary = "{name_of(line.bill, state.household.bills)}: billed {billed}, used {used}"

  <button class="plain pair" aria-label={summary} data-tip={summary} on.click={on.open()}>
    <span class="bar-stack billed"><Layers layers={billed_stack(line)} axis={axis}/></span>
    <span class="bar-stack used"><Layers layers={used_stack(line)} axis={axis}/></span>
    <span class="month">
      {locale.date(middle, :short_month)}
      if is_first or middle.month == 1 { <small>"{middle.year}"</small> }
    </span>
  </button>
}

view Layers(layers: [Layer], axis: Axis) {
  for layer in layers {
    <i data-tier={layer.tier} style.height="{axis.percent(layer.units)}%"></i>
  }
}

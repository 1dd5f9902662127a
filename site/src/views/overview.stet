// The first screen: what's fair, and why.
import ../rules/days { Day }
import ../state
import ./months { MonthTable }
import ./questions { Questions }
import ./tier_chart { TierChart }
import ./workings { Workings }

pub view Overview() {
  // The first day of the bill whose sums are showing.
  var opened: Day? = none

  <div class="beside">
    <TierChart on.open={@opened = value}/>
    <Questions/>
  </div>
  <MonthTable on.open={@opened = value}/>
  if state.statement.lines.first_where(line => line.bill.from == @opened) is some(line) {
    <Workings line={line} on.close={@opened = none}/>
  }
}

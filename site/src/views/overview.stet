// The first screen: what's fair, and why.
import ../rules/days { Day }
import ../state
import ./first_steps { FirstSteps }
import ./loose_end_list { LooseEndList }
import ./months { MonthTable }
import ./questions { Questions }
import ./tier_chart { TierChart }
import ./workings { Workings }

pub view Overview() {
  // The first day of the bill whose sums are showing.
  var opened: Day? = none

  // With no total, the loose ends are what stands in the way, so they come first.
  if not state.statement.has_result() {
    <LooseEndList/>
    <FirstSteps/>
  }
  if not state.statement.lines.is_empty() {
    <div class="beside">
      <TierChart on.open={@opened = value}/>
      <Questions/>
    </div>
    if state.statement.has_result() { <LooseEndList/> }
    <MonthTable on.open={@opened = value}/>
  } else if not state.review.questions.is_empty() {
    <Questions/>
  }
  if state.statement.lines.first_where(line => line.bill.from == @opened) is some(line) {
    <Workings line={line} on.close={@opened = none}/>
  }
}

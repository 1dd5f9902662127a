// The owner's readings, beside the utility's bills.
import ./bill_table { BillTable }
import ./questions { Questions }
import ./reading_table { ReadingTable }
import ./running_chart { RunningChart }

pub view Records() {
  <div class="beside">
    <RunningChart/>
    <Questions/>
  </div>
  <div class="halves">
    <ReadingTable/>
    <BillTable/>
  </div>
}

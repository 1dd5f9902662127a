// The owner's readings, beside the utility's bills.
import ./bill_table { BillTable }
import ./questions { Questions }
import ./reading_table { ReadingTable }

pub view Records() {
  <Questions/>
  <div class="halves">
    <ReadingTable/>
    <BillTable/>
  </div>
}

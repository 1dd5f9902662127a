// The owner's readings, beside the utility's bills.
import ./questions { Questions }
import ./reading_table { ReadingTable }

pub view Records() {
  <div class="beside">
    <ReadingTable/>
    <Questions/>
  </div>
}

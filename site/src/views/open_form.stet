import ../screens
import ../state
import ./bill_form { BillForm }
import ./file_menu { BackupDialog }
import ./rate_form { RateForm }
import ./reading_form { ReadingForm }

pub view OpenForm() {
  open = screens.form else return

  match open {
    :new_reading(day, reader) => <ReadingForm key={day} saved={none} day={day} reader={reader}/>
    :new_bill(from) => <BillForm key={from else -1} saved={none} from={from}/>
    :bill(bill) => <BillForm key={bill.from} saved={bill} from={bill.from}/>
    :new_rate => {
      latest = state.household.rates.all.last()
      from = if latest is none { state.household.bills.all.first()?.from } else { none }
      <RateForm key="new" saved={none} like={latest} from={from}/>
    }
    :rate(rate) => <RateForm key={rate.from} saved={rate} like={rate} from={rate.from}/>
    :backup => <BackupDialog/>
    :reading(reading) => <ReadingForm
      key={reading.id}
      saved={reading}
      day={reading.day}
      reader={reading.reader}
    />
  }
}

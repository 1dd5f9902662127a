import ../screens
import ../state
import ./bill_form { BillForm }
import ./changeover_form { ChangeoverForm }
import ./file_menu { BackupDialog }
import ./paste_form { PasteForm }
import ./rate_form { RateForm }
import ./reading_form { PrintedReadForm, ReadingForm }

pub view OpenForm() {
  open = screens.form else return

  match open {
    :new_reading(day, reader) => <ReadingForm key="new" saved={none} day={day} reader={reader}/>
    :new_bill(from, to, opening) => <BillForm
      key={from else -1}
      saved={none}
      from={from}
      to={to}
      opening={opening}
    />
    :bill(bill) => <BillForm
      key={bill.from}
      saved={bill}
      from={bill.from}
      to={bill.to}
      opening={bill.opening}
    />
    :new_rate(from) => {
      rates = state.household.rates.all
      <RateForm
        key="new"
        saved={none}
        like={if from is none { rates.last() } else { rates.first() }}
        from={from}
      />
    }
    :changeover(before, after) => <ChangeoverForm
      key={after.id}
      last_seen={before}
      first_seen={after}
    />
    :rate(rate) => <RateForm key={rate.from} saved={rate} like={rate} from={rate.from}/>
    :pasted(listed) => <PasteForm key={listed.name} listed={listed}/>
    :backup => <BackupDialog/>
    :reading(reading) if reading.is_printed() => <PrintedReadForm key={reading.id} saved={reading}/>
    :reading(reading) => <ReadingForm
      key={reading.id}
      saved={reading}
      day={reading.day}
      reader={reading.reader}
    />
  }
}

import icons { Icon }
import widgets/tabs
import widgets/toasts
import widgets/tooltips
import ./screens { Screen }
import ./state
import ./views/bill_form { BillForm }
import ./views/overview { Overview }
import ./views/rate_form { RateForm }
import ./views/rate_list { RateList }
import ./views/reading_form { ReadingForm }
import ./views/records { Records }
import ./views/verdict { Verdict }

view Page() {
  <div class="page">
    <div class="masthead">
      <Bar/>
      <Verdict/>
    </div>
    <main class="content">
      <tabs.Tabs
        id="screens"
        aria-label="Screens"
        items={Screen.all}
        selected={screens.screen}
        on.select={screens.show(value)}
      >
        view label(screen) { {screen.label} }
      </tabs.Tabs>
      <tabs.Panel id="screens" class="screen">
        match screens.screen {
          :overview => <Overview/>
          :records => <Records/>
          :rates => <RateList/>
        }
      </tabs.Panel>
    </main>
    <OpenForm/>
    <toasts.ToastList/>
    <tooltips.Tooltips/>
  </div>
}

view OpenForm() {
  open = screens.form else return

  match open {
    :new_reading(day, reader) => <ReadingForm key={day} saved={none} day={day} reader={reader}/>
    :new_bill(from) => <BillForm key={from else -1} saved={none} from={from}/>
    :bill(bill) => <BillForm key={bill.from} saved={bill} from={bill.from}/>
    :new_rate => {
      latest = state.household.rates.all.last()
      from = if latest is none { state.household.bills.all.first()?.from } else { none }
      <RateForm key="new" saved={none} like={latest} from={from}/>
    }
    :rate(rate) => <RateForm key={rate.from} saved={rate} like={rate} from={rate.from}/>
    :reading(reading) => <ReadingForm
      key={reading.id}
      saved={reading}
      day={reading.day}
      reader={reading.reader}
    />
  }
}

view Bar() {
  <header class="bar">
    <h1><Icon name={icons.gauge}/>"Estimated Bills, Actual Meter"</h1>
    <button
      class="ghost icon"
      aria-label="Undo"
      data-tip="Undo"
      disabled={not state.can_undo}
      on.click={state.undo_change()}
    >
      <Icon name={icons.undo_2}/>
    </button>
    <button
      class="ghost icon"
      aria-label="Redo"
      data-tip="Redo"
      disabled={not state.can_redo}
      on.click={state.redo_change()}
    >
      <Icon name={icons.redo_2}/>
    </button>
  </header>
}

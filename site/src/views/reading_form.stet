import time
import ../rules/days { Day, date_of }
import ../rules/entries { mistake, past_day }
import ../rules/readings { Dial, Event, Reader, Reading }
import ../rules/wording { reading_name }
import ../screens
import ../state
import ./form_dialog { DeleteButton, FormDialog }

// With no `saved` reading it adds one, starting from the given reader, and the given day or today.
pub view ReadingForm(saved: Reading?, day: Day?, reader: Reader) {
  var date: time.Date? = date_of(day else screens.today())
  var dial: Dial? = saved?.dial
  var read_by = reader
  var what_happened: Event = saved?.event else :nothing
  var note: Text = saved?.note else ""
  var problem = ""

  fn entered() -> Reading {
    Reading {
      id: saved?.id else 0,
      day: past_day(@date, "the date of the reading", screens.today()),
      dial: @dial else fail mistake("Enter the number that the meter showed."),
      reader: @read_by,
      event: @what_happened,
      note: @note.trim(),
    }
  }

  fn save() {
    state.save_reading(entered(), replacing: saved)
    screens.close_form()
  }

  <FormDialog
    title={if saved is none { "Add a reading" } else { "Edit a reading" }}
    problem={edit @problem}
    on.submit={save() catch e { @problem = e.message }}
  >
    view buttons() {
      if saved is some(reading) {
        <DeleteButton record={:reading(reading)} problem={edit @problem}/>
      }
    }
    <div class="fields">
      <label>"Date" <input type="date" value={edit @date}/></label>
      <label>"The meter showed" <input inputmode="numeric" autofocus value={edit @dial}/></label>
    </div>
    <p class="hint">"Leave out any tenths, and never enter an estimate from a bill."</p>
    <label>
      "Read by"
      <select value={edit @read_by}>
        <option value="household">"Me"</option>
        <option value="utility">"The utility, as an actual read"</option>
      </select>
    </label>
    <EventField what_happened={edit @what_happened}/>
    <label>"Note" <input maxlength="80" placeholder="Optional" value={edit @note}/></label>
  </FormDialog>
}

// A read that's printed on a bill can only be marked here.
pub view PrintedReadForm(saved: Reading) {
  var what_happened = saved.event
  var problem = ""

  fn save() {
    state.save_reading(Reading { ..saved, event: @what_happened }, replacing: saved)
    screens.close_form()
  }

  <FormDialog
    title="Edit a reading"
    problem={edit @problem}
    on.submit={save() catch e { @problem = e.message }}
  >
    view buttons() {
      <button type="button" class="apart" on.click={screens.edit_bill_giving(saved.day)}>
        "Edit the bill"
      </button>
    }
    <p>
      <b>{reading_name(saved.seen())}</b>
      " is printed on the bill, so its date and number can only be changed there."
    </p>
    <EventField what_happened={edit @what_happened}/>
  </FormDialog>
}

view EventField(edit what_happened: Event) {
  <label>
    "Since the reading before"
    <select value={edit @what_happened}>
      <option value="nothing">"Nothing unusual happened"</option>
      <option value="rollover">"The dial rolled over to zero"</option>
      <option value="new_meter">"The meter was replaced"</option>
    </select>
  </label>
}

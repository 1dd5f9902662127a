import time
import ../rules/days { date_of }
import ../rules/entries { any_day, mistake }
import ../rules/logbook { Changeover }
import ../rules/readings { Dial, Mark }
import ../rules/wording { period }
import ../screens
import ../state
import ./form_dialog { FormDialog }

// The marks are the nearest trusted readings of the old meter and the new one.
pub view ChangeoverForm(last_seen: Mark, first_seen: Mark) {
  var opened = state.logbook.between(last_seen.day, first_seen.day)
  var date: time.Date? = none
  var old_last: Dial? = none
  var new_first: Dial? = 0
  var problem = ""

  // On that day the new meter has a reading already.
  live is_first_known = @date == date_of(first_seen.day)

  fn save() {
    day = any_day(@date, "the date of the replacement")
    if not (last_seen.day <= day <= first_seen.day) {
      fail mistake(
        "By your readings, the meter was replaced in {period(last_seen.day, first_seen.day)}."
      )
    }

    first = if @is_first_known { some(first_seen.dial) } else { @new_first }
    changeover = Changeover {
      day,
      old_last: @old_last else fail mistake("Enter the old meter's last reading."),
      new_first: first else fail mistake("Enter the new meter's first reading."),
    }

    state.save_changeover(last_seen, first_seen, @opened, changeover)
    screens.close_form()
  }

  <FormDialog
    title="When the meter was replaced"
    problem={edit @problem}
    on.submit={save() catch e { @problem = e.message }}
  >
    view buttons() {}
    <p class="muted">
      "These are often on a tag at the meter, or on the next bill. The utility has them too."
    </p>
    <label>"Replaced on" <input type="date" value={edit @date}/></label>
    <div class="fields">
      <label>"Old meter's last reading" <input inputmode="numeric" value={edit @old_last}/></label>
      if not @is_first_known {
        <label>
          "New meter's first reading" <input inputmode="numeric" value={edit @new_first}/>
        </label>
      }
    </div>
  </FormDialog>
}

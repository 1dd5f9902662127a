import locale
import widgets/toasts
import ../rules/entries { mistake }
import ../rules/pasting { parse_readings }
import ../screens
import ../state
import ./form_dialog { FormDialog }

pub view PasteForm() {
  var text = ""
  var problem = ""

  fn save() {
    readings = parse_readings(@text, locale.is_month_first(), screens.today())
    if readings.is_empty() { fail mistake("Paste or type at least one reading.") }
    before = state.household.readings.all.size
    state.change(it => it.readings.add_new(readings))
    added = state.household.readings.all.size - before
    skipped = if added < readings.size {
      ", and skipped {readings.size - added} that you had"
    } else {
      ""
    }

    toasts.show("Added {added.with_noun("reading", "readings")}{skipped}.")
    screens.close_form()
  }

  <FormDialog
    title="Paste a list of readings"
    problem={edit @problem}
    on.submit={save() catch e { @problem = e.message }}
  >
    view buttons() {}
    <label>
      "Readings"
      <textarea
        class="pasted"
        placeholder="2026-01-11  99561\n2026-02-08  00418  In the rain"
        value={edit @text}
      ></textarea>
    </label>
    <p class="hint">
      "One to a line: the date, the number, and a note if you like. "
      if locale.is_month_first() { "3/9/2026 means March 9." } else { "9/3/2026 means 9 March." }
    </p>
  </FormDialog>
}

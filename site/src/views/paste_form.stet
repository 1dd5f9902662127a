import locale
import widgets/toasts
import ../rules/bill_pasting { parse_bills }
import ../rules/entries { mistake }
import ../rules/pasting { parse_readings }
import ../screens { Listed }
import ../state
import ./form_dialog { FormDialog }

table sample(listed: Listed) -> Str {
  :readings => "2026-01-11  99561\n2026-02-08  00418  In the rain"
  :bills    => "2026-01-01, 2026-01-31, 1000 A, 1350 A, 350, 55.00\n2026-01-31, 2026-03-02, 1350 A, 1450 E, , 10.00"
}

// Each of these returns how many it found, and how many of those were new.
fn paste_readings(text: Str) -> (Int, Int) {
  readings = parse_readings(text, locale.is_month_first(), screens.today())
  if readings.is_empty() { fail mistake("Paste or type at least one reading.") }
  before = state.household.readings.all.size
  state.change(it => it.readings.add_new(readings))
  (readings.size, state.household.readings.all.size - before)
}

fn paste_bills(text: Str) -> (Int, Int) {
  pasted = parse_bills(text, locale.is_month_first(), screens.today())
  if pasted.is_empty() { fail mistake("Paste or type at least one bill.") }
  before = state.household.bills.all.size
  state.change(it => it.paste_bills(pasted))
  (pasted.size, state.household.bills.all.size - before)
}

pub view PasteForm(listed: Listed) {
  var text = ""
  var problem = ""

  fn save() {
    (found, added) = if listed == :bills { paste_bills(@text) } else { paste_readings(@text) }
    skipped = if added < found { ", and skipped {found - added} that you had" } else { "" }
    toasts.show("Added {added.with_noun(listed.noun, listed.name)}{skipped}.")
    screens.close_form()
  }

  <FormDialog
    title="Paste a list of {listed.name}"
    problem={edit @problem}
    on.submit={save() catch e { @problem = e.message }}
  >
    view buttons() {}
    <label>
      {listed.label}
      <textarea class="pasted" placeholder={sample(listed)} value={edit @text}></textarea>
    </label>
    <p class="hint">
      if listed == :bills {
        "One to a line: start, end, opening read, closing read, use and amount, with tabs or commas between. "
        "End a read with A for actual or E for estimated. The opening read and the use may be empty, "
        "and the closing read may be its letter alone. "
      } else {
        "One to a line: the date, the number, and a note if you like. Leave out any estimates. "
      }
      if locale.is_month_first() { "3/9/2026 means March 9." } else { "9/3/2026 means 9 March." }
    </p>
  </FormDialog>
}

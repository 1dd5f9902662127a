import time
import widgets/toasts
import ../rules/bill_entry { BillEntry, Kind, kind_of }
import ../rules/bills { Bill, Read }
import ../rules/days { Day, date_of }
import ../rules/entries { mistake }
import ../rules/wording { name_of }
import ../screens
import ../state
import ./form_dialog { DeleteButton, FormDialog }

// With no `saved` bill it adds one, which starts with as much as is known of its dates and its
// opening read.
pub view BillForm(saved: Bill?, from: Day?, to: Day?, opening: Read?) {
  var entry = BillEntry {
    start: from.map(day => date_of(day)),
    end: to.map(day => date_of(day)),
    opening: opening?.dial,
    opening_kind: opening.map(read => kind_of(read)),
    closing: saved?.closing_dial,
    kind: saved.map(bill => kind_of(bill.closing())),
    units: saved?.units,
    charged: saved?.charged,
  }

  var problem = ""

  fn save(adds_another: Bool) {
    // Only Save makes the browser check the fields, and a slip mustn't be taken for a blank.
    if not Window.find(".form-dialog input:invalid", "type").is_empty() {
      fail mistake("A date or a number can't be read. Check what you typed.")
    }

    bill = @entry.to_bill(screens.today())
    state.save_bill(bill, replacing: saved)
    if not adds_another { return screens.close_form() }
    toasts.show(
      "The bill for {name_of(bill, state.household.bills)} is saved.",
      kind: :success,
      duration: 2s,
    )
    screens.open(:new_bill(bill.to, none, bill.closing_dial.map(_ => bill.closing())))
  }

  <FormDialog
    title={if saved is none { "Add a bill" } else { "Edit a bill" }}
    problem={edit @problem}
    on.submit={save(false) catch e { @problem = e.message }}
  >
    view buttons() {
      if saved is some(bill) {
        <DeleteButton record={:bill(bill)} problem={edit @problem}/>
      } else {
        <button type="button" class="apart" on.click={save(true) catch e { @problem = e.message }}>
          "Save and add the next"
        </button>
      }
    }
    <div class="fields">
      <label>
        "Start date" <input type="date" autofocus={from is none} value={edit @entry.start}/>
      </label>
      <label>
        "End date" <input type="date" autofocus={from is not none} value={edit @entry.end}/>
      </label>
    </div>
    <p class="hint">
      if @entry.start is some(first) and @entry.end is some(last) and first < last {
        <b>"{time.days_between(first, last).with_noun("day", "days")}. "</b>
      }
      "A bill ends on the date that the next one starts."
    </p>
    <div class="fields">
      <label>
        "Opening read"
        <input
          inputmode="numeric"
          placeholder="Optional"
          value={edit @entry.opening}
          on.change={if @entry.opening is none { @entry.opening_kind = none }}
        />
      </label>
      <KindField label="Kind of opening read" kind={edit @entry.opening_kind}/>
    </div>
    <div class="fields">
      <label>
        "Closing read"
        <input inputmode="numeric" placeholder="Optional" value={edit @entry.closing}/>
      </label>
      <KindField label="Kind of bill" kind={edit @entry.kind}/>
    </div>
    <p class="hint">"The closing read's kind is the bill's."</p>
    <div class="fields">
      <label>"Use billed ({state.account.unit.symbol})" <input value={edit @entry.units}/></label>
      <label>"Amount charged" <input value={edit @entry.charged}/></label>
    </div>
    <p class="hint">
      "A blank use means closing minus opening. "
      "Include the fixed charge and tax, but not an earlier balance or a late fee."
    </p>
  </FormDialog>
}

view KindField(label: Str, edit kind: Kind?) {
  <label>
    {label}
    <select value={edit @kind}>
      <option value="">"Not chosen"</option>
      <option value="actual">"Actual"</option>
      <option value="estimated">"Estimated"</option>
    </select>
  </label>
}

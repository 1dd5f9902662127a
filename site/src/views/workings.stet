// The sums behind one bill's correction.
import widgets/dialog
import ../rules/pricing { Charge }
import ../rules/statement { Line }
import ../rules/wording { basis_of, change, money, month_of, name_of, period, price, quantity }
import ../state

pub view Workings(line: Line, on.close) {
  (bill, account) = (line.bill, state.account)
  kind = if bill.is_estimated { "estimated" } else { "actual read" }

  <dialog.Dialog
    class="workings"
    aria-label={name_of(bill, state.household.bills)}
    on.close={on.close()}
  >
    <hgroup>
      <h2>{month_of(bill)}</h2>
      <p>"{period(bill.from, bill.to)} · {bill.days().with_noun("day", "days")} · {kind}"</p>
    </hgroup>
    <div class="sides">
      <section class="as-billed">
        <h3>"As billed: {quantity(bill.units, account)}"</h3>
        if line.unexplained() is some(rest) and line.billed_charges is some(charges) {
          <Charges charges={charges}/>
          if rest != 0 {
            <Item label="Not explained by your rates" amount={change(rest, account)}/>
          }
        }
        <Item class="total" label="Charged" amount={money(bill.charged, account)}/>
      </section>
      <section class="as-used">
        <h3>"As used: {quantity(line.units, account)}"</h3>
        if line.is_repriced() and line.charges is some(charges) { <Charges charges={charges}/> }
        if line.measured_days < bill.days() or not line.is_repriced() {
          <p class="muted">"{basis_of(line)}."</p>
        }
        <Item class="total" label="Fair charge" amount={money(line.fair(), account)}/>
      </section>
    </div>
    <footer>
      <p>
        "Correction "
        <b class.credit={line.correction() < 0}>{change(line.correction(), account)}</b>
      </p>
      <button on.click={on.close()}>"Close"</button>
    </footer>
  </dialog.Dialog>
}

view Charges(charges: [Charge]) {
  account = state.account

  for charge in charges key charge.part.from {
    if charges.size > 1 { <h4>{period(charge.part.from, charge.part.to)}</h4> }
    for i, tier in charge.tiers key i {
      if tier.units == 0 { continue }
      <Item
        data-tier={i + 1}
        label="{quantity(tier.units, account)} at {price(tier.price, account)}"
        amount={money(tier.cost, account)}
      />
    }
    if charge.fixed > 0 {
      <Item label="Fixed charge" amount={money(charge.fixed, account)}/>
    }
    if charge.tax > 0 { <Item label="Tax" amount={money(charge.tax, account)}/> }
  }
}

view Item(label: Str, amount: Str, ...p) {
  <p class="item" ...><span>"{label} "</span><span>{amount}</span></p>
}

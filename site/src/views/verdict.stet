// The answer, at the top of every screen.
import ../rules/wording { money, period, quantity }
import ../screens
import ../state
import ./harbor { Harbor }

pub view Verdict() {
  <section class="verdict" aria-label="Result">
    <div class="words" aria-live="polite">
      if state.statement.has_result() {
        <Result/>
      } else if state.is_all_settled {
        <h2>"All your bills are settled"</h2>
        <SettledCount/>
      } else {
        <Welcome/>
      }
    </div>
    <Harbor/>
  </section>
}

view Result() {
  (statement, account) = (state.statement, state.account)
  correction = statement.correction()
  first = statement.lines.first() else return
  last = statement.lines.last() else return
  verb = if state.review.is_preview { "were probably" } else { "were" }
  bills = statement.lines.size.with_noun("bill", "bills")
  unchecked = statement.unchecked_bills()
  shortfall = "{unchecked.with_commas()} of your {bills} couldn't be checked"

  <p class="eyebrow">"{bills}, {period(first.bill.from, last.bill.to)}"</p>
  <h2>
    if statement.adds_up() {
      if state.review.is_preview { "Your bills probably add up" } else { "Your bills add up" }
    } else if correction == 0 {
      {shortfall}
    } else {
      if correction < 0 { "You {verb} overcharged " } else { "You {verb} undercharged " }
      <strong>{money(correction.abs(), account)}</strong>
    }
  </h2>
  if correction != 0 and unchecked > 0 { <p class="shortfall">{shortfall}</p> }
  <SettledCount/>
  <dl>
    <div>
      <dt>"Billed"</dt>
      <dd>{money(statement.charged(), account)}</dd>
      <dd>"for {quantity(statement.billed_units(), account)}"</dd>
    </div>
    <div>
      <dt>"Fair total"</dt>
      <dd>{money(statement.fair(), account)}</dd>
      <dd>"for {quantity(statement.paid_units(), account)}"</dd>
    </div>
  </dl>
  if state.review.is_preview {
    <p class="preview">
      "A preview: some of your readings contradict each other, so this assumes the suggested fixes."
    </p>
  } else if not state.loose_ends.is_empty() {
    <p class="preview">
      <button class="link" on.click={await show_loose_ends()}>
        "{state.loose_ends.size.with_noun("loose end", "loose ends")} could change this"
      </button>
    </p>
  }
}

view SettledCount() {
  if state.settled_count == 0 { return }

  <p class="settled">
    "{state.settled_count.with_noun("earlier bill is", "earlier bills are")} settled"
  </p>
}

fn show_loose_ends() {
  screens.show(:overview)
  await next_draw()
  Window.scroll_into_view("loose-ends")
}

view Welcome() {
  <p class="eyebrow">"When the utility guesses, check its math"</p>
  <h2>"What should your bills have been?"</h2>
  <SettledCount/>
  <p class="pitch">
    "A catch-up bill crams months of use into the priciest tier, at the newest prices. "
    "Your own readings can put it back where it belongs."
  </p>
}

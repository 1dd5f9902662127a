// The utility's rates, oldest first, and the units that everything is in.
import icons { Icon }
import locale
import ../charts/axis { percent_of }
import ../rules/household { Currency, Unit }
import ../rules/money { Price }
import ../rules/rates { Rate }
import ../rules/wording { date, price, quantity }
import ../screens
import ../state

pub view RateList() {
  <div class="beside">
    <Cards/>
    <Units/>
  </div>
}

view Cards() {
  rates = state.household.rates.all

  <section class="panel">
    <header>
      <hgroup>
        <h2>"Rates"</h2>
        <p>"Copy them from your bills, and add another each time the prices changed."</p>
      </hgroup>
      <button on.click={screens.add_rate()}><Icon name={icons.plus}/>"Add a rate"</button>
    </header>
    if rates.is_empty() {
      <p class="empty">"No rates yet. Start with the one on your earliest bill."</p>
    }
    <div class="rates">
      for i, rate in rates { <RateCard rate={rate} next={rates.get(i + 1)}/> }
    </div>
  </section>
}

view RateCard(rate: Rate, next: Rate?) {
  account = state.account
  per = if rate.basis == :bill { "for each bill" } else { "for each 30 days" }

  <article class="rate">
    <header>
      <hgroup>
        <h3>"From {date(rate.from)}"</h3>
        <p>
          if next is some(later) { "through {date(later.from - 1)}" } else { "and still in force" }
        </p>
      </hgroup>
      <button
        class="ghost icon"
        aria-label="Edit the rate from {date(rate.from)}"
        on.click={screens.open(:rate(rate))}
      >
        <Icon name={icons.pencil}/>
      </button>
    </header>
    <ol class="stairs">
      for i, block in rate.blocks key i {
        <Stair tier={i + 1} amount={block.price}>
          "{if i == 0 { "First" } else { "Next" }} {quantity(block.size, account)}"
        </Stair>
      }
      <Stair tier={rate.blocks.size + 1} amount={rate.top_price}>
        if rate.blocks.is_empty() { "All use" } else { "The rest" }
      </Stair>
    </ol>
    <p class="terms">
      "Tiers and a fixed charge of {wording.money(rate.fixed, account)} {per}, plus {locale.number(rate.tax)}% tax."
    </p>
  </article>
}

// Every rate is drawn to one scale, so that a rise in prices shows.
view Stair(tier: Int, amount: Price, children: view()) {
  prices =
    state.household.rates.all.flat_map(rate => rate.blocks.map(it => it.price) + [rate.top_price])
  highest = max(prices.max()?.units else 1, 1)

  <li data-tier={tier}>
    <b>{price(amount, state.account)}</b>
    <i style.height="{0.06 * percent_of(amount.units, highest)}rem"></i>
    <small>children()</small>
  </li>
}

view Units() {
  <section class="panel">
    <header>
      <hgroup>
        <h2>"Units"</h2>
        <p>"These only change the labels. No number is converted."</p>
      </hgroup>
    </header>
    <div class="stack">
      <label>
        "The meter counts"
        <select value={state.account.unit} on.change={state.change(it => it.account.unit = value)}>
          for unit in Unit.all { <option value={unit.name}>{unit.label}</option> }
        </select>
      </label>
      <label>
        "The bills are in"
        <select
          value={state.account.currency}
          on.change={state.change(it => it.account.currency = value)}
        >
          for currency in Currency.all { <option value={currency.name}>{currency.label}</option> }
        </select>
      </label>
    </div>
  </section>
}

import icons { Icon }
import time
import ../rules/days { Day, date_of }
import ../rules/entries { any_day, mistake }
import ../rules/money { Fee, Percent, Price }
import ../rules/rates { Allowance, Basis, Block, Rate, max_blocks }
import ../screens
import ../state
import ./form_dialog { DeleteButton, FormDialog }

data BlockDraft { key id: Int, size: Allowance? = none, price: Price? = none }

fn drafts_of(rate: Rate?) -> List<BlockDraft> {
  blocks = rate?.blocks else []
  List.filled_by(blocks.size, i => BlockDraft {
    id: i,
    size: blocks[i].size,
    price: blocks[i].price,
  })
}

fn blocks_of(drafts: [BlockDraft]) -> List<Block> {
  var blocks = List<Block>()
  for i, draft in drafts {
    size = draft.size else fail mistake("Enter how much use tier {i + 1} covers.")
    price = draft.price else fail mistake("Enter the price of tier {i + 1}.")
    blocks.push(Block { size, price })
  }

  blocks
}

// With no `saved` rate it adds one. The fields start as `like` has them, since most new rates only
// change a price or two.
pub view RateForm(saved: Rate?, like: Rate?, from: Day?) {
  var start: time.Date? = from.map(day => date_of(day))
  var drafts = drafts_of(like)
  var next_id = max_blocks
  var top_price: Price? = like?.top_price
  var fixed: Fee? = like?.fixed
  var tax: Percent? = like?.tax
  var basis: Basis = like?.basis else :bill
  var problem = ""

  fn entered() -> Rate {
    Rate {
      from: any_day(@start, "the rate's first day"),
      blocks: blocks_of(@drafts),
      top_price: @top_price else fail mistake("Enter the price of tier {@drafts.size + 1}."),
      fixed: @fixed else 0,
      tax: @tax else 0,
      basis: @basis,
    }
  }

  fn save() {
    state.save_rate(entered(), replacing: saved)
    screens.close_form()
  }

  // The new tier goes on top, so the price that was last keeps its place.
  fn add_tier() {
    @drafts.push(BlockDraft { id: @next_id, price: @top_price })
    @next_id += 1
    @top_price = none
  }

  <FormDialog
    title={if saved is none { "Add a rate" } else { "Edit a rate" }}
    problem={edit @problem}
    on.submit={save() catch e { @problem = e.message }}
  >
    view buttons() {
      if saved is some(rate) {
        <DeleteButton record={:rate(copy rate)} problem={edit @problem}/>
      }
    }
    <label>"In force from" <input type="date" value={edit @start}/></label>
    <div class="tier-rows">
      for i, draft in @drafts {
        <BlockFields
          number={i + 1}
          draft={edit @drafts[i]}
          on.remove={@drafts.retain(it => it.id != draft.id)}
        />
      }
      <div class="tier-row">
        <p data-tier={@drafts.size + 1}>
          if @drafts.is_empty() { "All use" } else { "The rest" }
        </p>
        <PriceField number={@drafts.size + 1} price={edit @top_price}/>
      </div>
      if @drafts.size < max_blocks {
        <button type="button" class="link" on.click={add_tier()}>"Add a tier"</button>
      }
    </div>
    <div class="fields">
      <label>
        "Fixed charge" <input inputmode="decimal" placeholder="None" value={edit @fixed}/>
      </label>
      <label>"Tax (%)" <input inputmode="decimal" placeholder="None" value={edit @tax}/></label>
    </div>
    <label>
      "The tiers and the fixed charge are for"
      <select value={edit @basis}>
        <option value="bill">"Each bill, however long it is"</option>
        <option value="thirty_days">"30 days, so a longer bill gets more"</option>
      </select>
    </label>
  </FormDialog>
}

view BlockFields(number: Int, edit draft: BlockDraft, on.remove) {
  <div class="tier-row">
    <p data-tier={number}>
      if number == 1 { "First" } else { "Next" }
    </p>
    <span class="input">
      <input inputmode="numeric" aria-label="Use in tier {number}" value={edit @draft.size}/>
      <span>{state.account.unit.symbol}</span>
    </span>
    <PriceField number={number} price={edit @draft.price}/>
    <button
      type="button"
      class="ghost icon"
      aria-label="Remove tier {number}"
      on.click={on.remove()}
    >
      <Icon name={icons.x}/>
    </button>
  </div>
}

view PriceField(number: Int, edit price: Price?) {
  <span class="input price">
    <span>"at"</span>
    <input
      inputmode="decimal"
      placeholder="0.125"
      aria-label="Price of tier {number}"
      value={edit @price}
    />
    <span>{state.account.currency.code}</span>
  </span>
}

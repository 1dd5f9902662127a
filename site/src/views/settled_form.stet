// The date that the bills are settled up to. It waits to be set, since a date that's being typed
// passes through others on the way.
import time
import ../rules/days { date_of }
import ../rules/entries { any_day }
import ../screens
import ../state

fn save(date: time.Date?) {
  (day, today) = (date.map(given => any_day(given, "the date")), screens.today())
  state.change(it => it.settle_up_to(day, today))
}

pub view SettledForm() {
  live saved = state.household.settled_up_to.map(day => date_of(day))
  var date: time.Date? = @saved
  var problem = ""

  // Undo and other tabs change the date too.
  task follow_saved {
    restart on @saved

    @date = @saved
    @problem = ""
  }

  fn settle(up_to: time.Date?) {
    @problem = ""
    save(up_to) catch e { @problem = e.message }
    @date = @saved
  }

  <form on.submit={settle(copy @date)} on.input={@problem = ""}>
    <label>"Settled up to" <input type="date" value={edit @date}/></label>
    <button class.primary={@date != @saved}>"Set date"</button>
    <button type="button" class="ghost" disabled={@saved is none} on.click={settle(none)}>
      "Clear date"
    </button>
    if @problem.is_empty() {
      <p class="hint">"Bills that end on or before it are left out of the total and the letter."</p>
    } else {
      <p class="alert danger" role="alert">{@problem}</p>
    }
  </form>
}

import widgets/dialog
import ../rules/household { Opened }
import ../screens
import ../state

// The frame of every form. A click outside doesn't close it, since that would lose what's typed.
pub view FormDialog(title: Str, edit problem: Text, on.submit, children: view(), buttons: view()) {
  <dialog.AlertDialog class="form-dialog" aria-label={title} on.close={screens.close_form()}>
    <form on.submit={on.submit()} on.input={@problem = ""}>
      <h2>{title}</h2>
      children()
      if not @problem.is_empty() { <p class="alert danger" role="alert">{@problem}</p> }
      <footer>
        buttons()
        <button type="button" on.click={screens.close_form()}>"Cancel"</button>
        <button class="primary">"Save"</button>
      </footer>
    </form>
  </dialog.AlertDialog>
}

table noun(record: Opened) -> Str {
  :reading(_) => "reading"
  :bill(_)    => "bill"
  :rate(_)    => "rate"
}

// Deletes the record that a form was opened on, and closes the form unless that's refused.
pub view DeleteButton(record: Opened, edit problem: Text) {
  fn delete() {
    state.delete(record, "The {noun(record)} is deleted.")
    screens.close_form()
  }

  <button
    type="button"
    class="ghost danger apart"
    on.click={delete() catch e { @problem = e.message }}
  >
    "Delete"
  </button>
}

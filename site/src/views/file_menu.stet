// Starting afresh, and keeping a copy of everything outside the browser.
import browser
import icons { Icon }
import json
import uploads
import widgets/dialog
import widgets/menus
import ../rules/example { example, has_own_entries }
import ../rules/household { Household }
import ../screens
import ../state

pub view FileMenu() {
  <menus.Menu class="ghost icon" aria-label="More">
    view label() { <Icon name={icons.ellipsis}/> }
    <menus.MenuItem on.click={save_backup()}>"Save a backup"</menus.MenuItem>
    <menus.MenuItem on.click={screens.open(:backup)}>"Open a backup…"</menus.MenuItem>
    <menus.MenuItem on.click={replace_with(example())}>"Show the example"</menus.MenuItem>
    <menus.MenuItem on.click={replace_with(Household.empty())}>"Start afresh"</menus.MenuItem>
  </menus.Menu>
}

pub view ExampleNote() {
  if not state.household.is_example { return }

  <p class="example-note">
    "A made-up example: seven low estimates, then a huge catch-up bill."
    <button class="small" on.click={replace_with(Household.empty())}>
      "Start with my own bills"
    </button>
  </p>
}

fn save_backup() {
  Files.download(File([json.encode(state.household)], "meter-backup.json"))
}

action replace_with(household: Household) {
  skip if running

  if has_own_entries(state.household) {
    is_sure = await dialog.confirm(
      "Replace what you've entered?",
      detail: "Undo can bring it back until you leave this page. To keep it, save a backup first.",
      accept: "Replace",
      is_destructive: true,
    )

    if not is_sure { return }
  }

  state.change(it => it = copy household)
  screens.show(:overview)
}

pub view BackupDialog() {
  var problem = ""

  fn open(files: [File]) {
    file = files.first() else return
    text = await Files.read_text(file) else ""
    household = json.try_decode<Household>(text) else {
      @problem = "That isn't a backup from this page, or it's been damaged."
      return
    }

    replace_with(household)
    screens.close_form()
  }

  <dialog.Dialog class="stack" aria-label="Open a backup" on.close={screens.close_form()}>
    <h2>"Open a backup"</h2>
    <uploads.DropZone class="empty" on.files={await open(value)}>
      <p>"Drop meter-backup.json here."</p>
      <uploads.FileButton accept=".json" multiple={false} on.files={await open(value)}>
        "Choose the file"
      </uploads.FileButton>
    </uploads.DropZone>
    if not @problem.is_empty() { <p class="alert danger" role="alert">{@problem}</p> }
    <footer><button on.click={screens.close_form()}>"Cancel"</button></footer>
  </dialog.Dialog>
}

// The page's frame: the result on top, and one screen at a time under it.
import icons { Icon }
import site
import widgets/dialog
import widgets/shortcuts { Command }
import widgets/tabs
import widgets/toasts
import widgets/tooltips
import ./screens { Screen }
import ./state
import ./views/file_menu { ExampleNote, FileMenu }
import ./views/letter_desk { LetterDesk }
import ./views/open_form { OpenForm }
import ./views/overview { Overview }
import ./views/rate_list { RateList }
import ./views/records { Records }
import ./views/verdict { Verdict }

const config = site.Config { base: "./" }

type Shortcut = undo | redo

view Page() {
  live commands = [
    Command { id: Shortcut.undo, label: "Undo", keys: "mod+z" },
    Command { id: Shortcut.redo, label: "Redo", keys: "mod+shift+z" },
  ]
  var listener = shortcuts.Listener()

  <div class="page" on.keydown={if @listener.press(event, @commands) is some(id) { run(id) }}>
    <div class="masthead">
      <Bar/>
      <Verdict/>
    </div>
    <main class="content">
      if state.is_unreadable {
        <p class="alert danger" role="alert">
          "What was saved in this browser can't be read, so this is the example. Open a backup if you have one."
        </p>
      }
      <Screens/>
      <Method/>
    </main>
    <OpenForm/>
    <dialog.ConfirmDialog/>
    <toasts.ToastList/>
    <tooltips.Tooltips/>
  </div>
}

fn run(shortcut: Shortcut) {
  match shortcut {
    :undo => state.undo_change()
    :redo => state.redo_change()
  }
}

view Screens() {
  <div class="tab-row">
    <tabs.Tabs
      id="screens"
      aria-label="Screens"
      items={Screen.all}
      selected={screens.screen}
      on.select={screens.show(value)}
    >
      view label(screen) { {screen.label} }
    </tabs.Tabs>
    <ExampleNote/>
  </div>
  <tabs.Panel id="screens" class="screen">
    match screens.screen {
      :overview => <Overview/>
      :records => <Records/>
      :rates => <RateList/>
      :letter => <LetterDesk/>
    }
  </tabs.Panel>
}

view Method() {
  <footer class="method">
    <p>
      <b>"Your readings come first"</b>
      "The use between two trusted readings is spread evenly over the days between them. "
      "The use that was billed only fills in where there are none."
    </p>
    <p>
      <b>"Each day has its own price"</b>
      "Every bill's use fills the tiers again from the first. "
      "When a rate changes partway through, each part gets its share of the tiers."
    </p>
    <p>
      <b>"Nothing leaves this browser"</b>
      "What you enter is saved here as you go. To keep a copy, save a backup from the menu at the top."
    </p>
  </footer>
}

view Bar() {
  <header class="bar">
    <h1><Icon name={icons.gauge}/>"Estimated Bills, Actual Meter"</h1>
    <button
      class="ghost icon"
      aria-label="Undo"
      data-tip="Undo"
      disabled={not state.can_undo}
      on.click={state.undo_change()}
    >
      <Icon name={icons.undo_2}/>
    </button>
    <button
      class="ghost icon"
      aria-label="Redo"
      data-tip="Redo"
      disabled={not state.can_redo}
      on.click={state.redo_change()}
    >
      <Icon name={icons.redo_2}/>
    </button>
    <FileMenu/>
  </header>
}

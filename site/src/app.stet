import icons { Icon }
import widgets/tooltips
import ./state
import ./views/overview { Overview }
import ./views/verdict { Verdict }

view Page() {
  <div class="page">
    <div class="masthead">
      <Bar/>
      <Verdict/>
    </div>
    <main class="content">
      <Overview/>
    </main>
    <tooltips.Tooltips/>
  </div>
}

view Bar() {
  <header class="bar">
    <h1><Icon name={icons.gauge}/>"Estimated Bills, Actual Meter"</h1>
    <button
      class="ghost icon"
      aria-label="Undo"
      data-tip="Undo"
      disabled={not state.can_undo}
      on.click={state.undo_change()}
    >
      <Icon name={icons.undo_2}/>
    </button>
    <button
      class="ghost icon"
      aria-label="Redo"
      data-tip="Redo"
      disabled={not state.can_redo}
      on.click={state.redo_change()}
    >
      <Icon name={icons.redo_2}/>
    </button>
  </header>
}

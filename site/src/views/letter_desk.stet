// The letter, beside the details that go in it and the ways to send it.
import browser
import icons { Icon }
import widgets/toasts
import ../rules/advice { describe }
import ../rules/letter { Letter, write_letter }
import ../rules/missing_reads { MissingRead, asked_for }
import ../rules/wording { date }
import ../rules/worksheet { worksheet }
import ../screens
import ../state
import ./first_steps { FirstSteps }
import ./letter_sheet { LetterSheet }
import ./loose_end_list { LooseEndList }
import ./questions { Questions }

pub view LetterDesk() {
  var today = screens.today()

  // It's read once, so that the prover knows that the letter gets the list that was checked.
  missing_reads = state.missing_reads

  if not state.statement.has_result() {
    <p class="alert">
      if state.is_all_settled {
        "There's no letter to send until you add a bill that isn't settled."
      } else {
        "The letter needs at least one bill that can be corrected. That takes readings and a rate, "
        "and an actual bill also needs a rate and a bill for every day since the previous one."
      }
    </p>
    <LooseEndList/>
    <FirstSteps/>
  } else if state.review.is_preview {
    // A preview rests on guesses that the owner hasn't agreed to, so it never reaches the utility.
    <div class="beside">
      <section class="panel held">
        <Icon name={icons.mail}/>
        <h2>"Your letter is nearly ready"</h2>
        <p class="muted">
          "Some readings contradict each other. Say what happened, and it will appear here."
        </p>
      </section>
      <Questions/>
    </div>
  } else if asked_for(missing_reads) is some(read) {
    <div class.beside={not state.review.questions.is_empty()}>
      // With a key, the second half of a double click can't skip the next read.
      <ReadRequest key={read.day} read={read}/>
      if not state.review.questions.is_empty() { <Questions/> }
    </div>
    <LooseEndList except={:missing_read(read)}/>
  } else {
    letter = write_letter(state.household, state.statement, missing_reads, @today)
    <LooseEndList/>
    <div class="beside desk">
      <LetterSheet letter={letter}/>
      <div class="tools">
        if not state.review.questions.is_empty() { <Questions/> }
        <Sending letter={letter}/>
      </div>
    </div>
  }
}

view ReadRequest(read: MissingRead) {
  <section class="panel held">
    <Icon name={icons.mail}/>
    <h2>"Your letter is waiting for the read on {date(read.day)}"</h2>
    <p class="muted">{describe(:missing_read(read), state.account, state.household.bills)}</p>
    <p class="muted">
      "So the letter could ask for the wrong sum. Look for the read on your bills. "
      "If you go on without it, the letter will say so, and give both totals."
    </p>
    <div class="row">
      <button class="primary" on.click={screens.open(:new_reading(read.day, :utility))}>
        "Add the utility's read"
      </button>
      <button on.click={state.skip_read(read.day)}>"Go on without it"</button>
    </div>
  </section>
}

view Sending(letter: Letter) {
  account = state.account

  <section class="panel">
    <h2>"Send it in"</h2>
    <Detail
      label="Your name"
      autocomplete="name"
      text={account.name}
      on.type={state.change_by_typing(it => it.account.name = copy value)}
    />
    <Detail
      label="Service address"
      text={account.address}
      on.type={state.change_by_typing(it => it.account.address = copy value)}
    />
    <Detail
      label="Utility"
      text={account.utility}
      on.type={state.change_by_typing(it => it.account.utility = copy value)}
    />
    <Detail
      label="Account number"
      text={account.number}
      on.type={state.change_by_typing(it => it.account.number = copy value)}
    />
    <button class="primary" on.click={Window.print()}>
      <Icon name={icons.printer}/>"Print or save as PDF"
    </button>
    <button on.click={await copy_text(letter.plain_text())}>
      <Icon name={icons.clipboard}/>"Copy as text"
    </button>
    <button on.click={download_worksheet()}>
      <Icon name={icons.download}/>"Download a spreadsheet"
    </button>
  </section>
}

view Detail(label: Str, text: Str, on.type: Text, ...input) {
  <label>
    {label}
    <input value={text} on.input={on.type(value)} on.blur={state.stop_typing()} .../>
  </label>
}

fn copy_text(text: Str) {
  if await Clipboard.write(text) {
    toasts.show("The letter is copied.", kind: :success)
  } else {
    toasts.show("This browser wouldn't copy it. Try printing instead.", kind: :error)
  }
}

fn download_worksheet() {
  Files.download(File([worksheet(state.statement, state.account)], "correction.csv"))
}

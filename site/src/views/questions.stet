// Asks about the readings that look wrong, one at a time, since each answer can change the rest.
import icons { Icon }
import ../rules/advice
import ../rules/questions { Question }
import ../rules/readings { Dial, counted_events }
import ../rules/wording { date }
import ../screens
import ../state

pub view Questions() {
  <section
    class="panel questions"
    id="questions"
    tabindex="-1"
    aria-label="Checks on your readings"
  >
    if state.review.questions.first() is some(question) {
      <p class="count">
        <Icon name={icons.search}/>
        "{state.review.questions.size.with_noun("reading", "readings")} to check"
      </p>
      // With a key, the second half of a double click can't answer the next question.
      <Asking
        key={"{question.reading.id} {question.to.id} {advice.answer(question)}"}
        question={question}
      />
      <Waiting/>
    } else {
      <AllClear/>
    }
  </section>
}

fn take_suggestion(question: Question) {
  if question.is_for_the_bill() { return screens.edit_bill_giving(question.reading.day) }
  state.take_suggestion(question.reading.id, question.suggestion)
}

view Asking(question: Question) {
  <h2>{advice.title(question)}</h2>
  <Evidence question={question}/>
  <p class="explanation">{advice.explanation(question, state.account)}</p>
  <div class="answers">
    <button class="primary" on.click={take_suggestion(question)}>{advice.answer(question)}</button>
    if not question.is_conflict() {
      <button on.click={state.dismiss(question)}>"It's right as it is"</button>
    }
    if question.suggestion != :fix(:set_aside) {
      <button on.click={state.set_trust(question.reading.id, false)}>"Set it aside"</button>
    }
    <button on.click={screens.edit_reading(question.reading.id)}>"Edit"</button>
  </div>
}

view Evidence(question: Question) {
  (reading, from, to) = (question.reading, question.from, question.to)
  width = "{max(from.dial, to.dial)}".size

  <div class="evidence">
    if question.suggestion is :fix(:correct(guess)) {
      <Register dial={reading.dial} width={width} unlike={guess.dial} caption={date(reading.day)}/>
      <Icon name={icons.arrow_right}/>
      <Register dial={guess.dial} width={width} unlike={reading.dial} caption="Probably"/>
    } else {
      <Register dial={from.dial} width={width} caption={date(from.day)}/>
      <Icon name={icons.arrow_right}/>
      <Register dial={to.dial} width={width} caption={date(to.day)}/>
    }
  </div>
}

// A meter's row of number wheels. The digits that differ from those of `unlike` are lit.
view Register(dial: Dial, width: Int, caption: Str, unlike: Dial? = none) {
  digits = dial.zero_pad(width)
  others = (unlike else dial).zero_pad(width)

  <figure>
    <div class="register" role="img" aria-label="{dial}">
      for i, digit in digits.bytes key i {
        <span class.lit={others.bytes.get(i) != digit}>"{Char(digit)}"</span>
      }
    </div>
    <figcaption>{caption}</figcaption>
  </figure>
}

view Waiting() {
  if state.review.questions.size < 2 { return }

  <ul class="waiting" aria-label="Still to check">
    for i, question in state.review.questions[1..min(state.review.questions.size, 4)] key i {
      <li>{advice.title(question)} <small>{date(question.reading.day)}</small></li>
    }
  </ul>
}

view AllClear() {
  readings = state.logbook.all
  trusted = readings.filter(reading => reading.is_trusted)
  tally = [
    ("Trusted readings", trusted.size),
    ("Set aside", readings.size - trusted.size),
    ("Misreads corrected", trusted.count(reading => reading.first_written is not none)),
    ("Rollovers", counted_events(state.review.timeline.marks).count(event => event == :rollover)),
    ("New meters", state.logbook.count_new_meters()),
  ]

  <p class="count clear"><Icon name={icons.circle_check}/>"Nothing to check"</p>
  if trusted.size < 2 {
    <h2>"It takes two readings"</h2>
    <p class="explanation">
      "Use is the difference between two trusted readings. "
      "As you add them, the page watches for misread digits, rollovers and new meters."
    </p>
  } else {
    <h2>"Your readings agree"</h2>
    <ul class="tally">
      for (label, count) in tally key label {
        if count > 0 { <li>"{label} " <b>"{count}"</b></li> }
      }
    </ul>
    if state.statement.has_result() {
      <button class="primary onward" on.click={screens.show(:letter)}>
        "See the letter to send"
      </button>
    }
  }
}

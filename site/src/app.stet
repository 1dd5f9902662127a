import icons { Icon }
import ./views/months { MonthTable }
import ./views/verdict { Verdict }

view Page() {
  <div class="page">
    <div class="masthead">
      <header class="bar">
        <h1><Icon name={icons.gauge}/>"Estimated Bills, Actual Meter"</h1>
      </header>
      <Verdict/>
    </div>
    <main class="content"><MonthTable/></main>
  </div>
}

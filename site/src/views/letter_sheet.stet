// The letter as it's printed.
import ../rules/letter { Grid, Letter }

pub view LetterSheet(letter: Letter) {
  <article class="letter" aria-label="Your letter">
    <p class="sender">{letter.sender.join("\n")}</p>
    <p>"{letter.date}\n{letter.recipient}"</p>
    <h2>{letter.subject}</h2>
    <p>"Dear Billing Department,"</p>
    for i, paragraph in letter.opening key i { <p class="opening">{paragraph}</p> }
    <Figures id="letter-months" grid={letter.months}/>
    for i, paragraph in letter.notes key i { <p class="note">{paragraph}</p> }
    <p>"Sincerely,\n\n{letter.signature}"</p>
    <section>
      <h3>"Meter readings"</h3>
      <Figures id="letter-readings" grid={letter.readings}/>
    </section>
  </article>
}

view Figures(grid: Grid, ...table) {
  <div class="scroller">
    <table ...>
      <thead>
        <tr>
          for i, heading in grid.headings key i { <th scope="col">{heading}</th> }
        </tr>
      </thead>
      <tbody>
        for i, cells in grid.rows key i { <Row cells={cells}/> }
      </tbody>
      if grid.totals is some(totals) { <tfoot><Row cells={totals}/></tfoot> }
    </table>
  </div>
}

view Row(cells: [Text]) {
  <tr>
    for i, cell in cells key i { <td>{cell}</td> }
  </tr>
}

// A sheet as it's printed. Everything about what goes where has been settled in rules/layout.
import ../family
import ../rules/layout { Layout }
import ../rules/line { Line }
import ./printed_line { PrintedLine }

pub view Pages(layout: Layout) {
  for i, lines in layout.pages key i {
    <PrintedPage lines={lines} number={i + 1} count={layout.pages.size}/>
  }
}

view PrintedPage(lines: [Line], number: Int, count: Int) {
  <article class="page" aria-label="Full sheet, page {number}">
    <div class="printed">
      <header><h2>{family.sheet.name()}</h2></header>
      for i, line in lines key i { <PrintedLine line={line}/> }
      <footer>
        <span>"Read each line of signs from left to right."</span>
        <span class="page-number">"Page {number} of {count}"</span>
      </footer>
    </div>
  </article>
}

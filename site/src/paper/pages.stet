// A sheet as it's printed. Everything about what goes where has been settled in rules/layout.
import ../family/current
import ../family/family
import ../rules/layout { Layout }
import ../rules/line { Line }
import ./printed_line { PrintedLine }
import ../rules/version { Version }

pub view Pages(layout: Layout, version: Version) {
  for i, lines in layout.pages key i {
    <PrintedPage lines={lines} version={version} number={i + 1} count={layout.pages.size}/>
  }
}

view PrintedPage(lines: [Line], version: Version, number: Int, count: Int) {
  <article
    class="page"
    class.practice={version != :full}
    aria-label="{version.title()}, page {number}"
  >
    <div class="printed">
      <header>
        <h2>{current.sheet.name()}</h2>
        <span class="version">{version.title()}</span>
      </header>
      for i, line in lines key i {
        <PrintedLine line={line} version={version} is_at_top={i == 0}/>
      }
      <footer>
        <span>
          if family.book.is_example { "This is an example. " } {version.instructions()}
        </span>
        <span class="page-number">"Page {number} of {count}"</span>
      </footer>
    </div>
  </article>
}

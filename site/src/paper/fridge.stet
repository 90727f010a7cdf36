// The preview, which shows the open sheet just as it will be printed.
import icons { Icon }
import widgets/tabs
import ../family/current
import ../family/family
import ../rules/hints { keeps_a_label, wants_a_sketch }
import ../rules/practice { lay_out_both }
import ./pages { Pages }
import ./print_options { PrintOptions }

table Printout | label: Str {
  full         | "Full sheet"
  practice     | "Practice"
  both         | "Both"
}

var printout = Printout.full

live layouts = lay_out_both(family.book, current.sheet_index)

live page_count = match @printout {
  :full => @layouts.full.pages.size
  :practice => @layouts.practice.pages.size
  :both => @layouts.full.pages.size + @layouts.practice.pages.size
}

pub view Fridge() {
  <section class="fridge" aria-label="Preview">
    <div class="controls">
      <tabs.Tabs
        id="printout"
        aria-label="What to print"
        items={Printout.all}
        selected={@printout}
        on.select={@printout = value}
      >
        view label(choice) { {choice.label} }
      </tabs.Tabs>
      <button class="primary" disabled={@page_count == 0} on.click={Window.print()}>
        <Icon name={icons.printer}/>
        if @page_count == 0 { "Print" } else { "Print {@page_count.with_noun("page", "pages")}" }
      </button>
      <PrintOptions has_gaps={@printout != :full}/>
      if @printout != :full and keeps_a_label(@layouts.practice, current.sheet.gaps, family.book) {
        <small class="kept-labels">
          "A reminder box keeps its label while it has nothing else to show, so add a sketch or a note to make it a gap."
        </small>
      }
      if @printout != :full and wants_a_sketch(@layouts.practice, family.book) {
        <small class="kept-labels">
          "A learned sign in the review strip keeps its label while it has nothing drawn, and a sketch would let it be a gap."
        </small>
      }
    </div>
    <tabs.Panel id="printout" class="door">
      if @layouts.full.pages.is_empty() {
        <p class="nothing-yet">"Your sheet will appear here once a phrase has a sign in it."</p>
      }
      if @printout != :practice { <Pages layout={@layouts.full} version={:full}/> }
      if @printout != :full {
        <Pages layout={@layouts.practice} version={:practice(current.sheet.gaps)}/>
        if @layouts.practice.pages.is_empty() and not @layouts.full.pages.is_empty() {
          <p class="all-left-off">
            "Every phrase is left off the practice sheet. Tick “On the practice sheet” to bring one back."
          </p>
        }
      }
    </tabs.Panel>
  </section>
}
